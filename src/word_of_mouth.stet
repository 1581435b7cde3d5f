// What friends tell each other overnight, and what they come to think of each team.
import random { Rng }
import server/store
import ./customers { Record }
import ./odds { Opinion, happens }

pub type Tone = recommends | warns
pub data Remark { speaker: Size, listener: Size, team: Text, tone: Tone }

// `before` and `after` are the residents' records on either side of today. Customers may recommend
// their team to each friend, and those who have just left one may warn against it.
pub fn remarks(
  friends: [List<Size>],
  before: [Record],
  after: [Record],
  edit rng: Rng,
) -> List<Remark> {
  claim every remark in result {
    friends.get(remark.speaker) is some(theirs) and theirs.has(remark.listener)
  }

  var said = List<Remark>()
  for speaker, theirs in friends {
    for listener in theirs {
      if after[speaker].contract is some(held) and happens(edit rng, odds.of_recommending(held)) {
        said.push(Remark { speaker, listener, team: held.team, tone: :recommends })
      }

      if after[speaker].ended_since(before[speaker]) is some(ended)
          and happens(edit rng, odds.of_warning(ended)) {
        said.push(Remark { speaker, listener, team: ended.team, tone: :warns })
      }
    }
  }

  said
}

pub type Opinions { by_resident: List<Map<Text, Opinion>> }
pub Opinions is store.Row

pub fn Opinions.new(residents: Size) -> Opinions {
  claim every who in 0..residents {
    every team: Text { result.held(who, team) == 0 }
  }

  Opinions { by_resident: List.filled(residents, Map<Text, Opinion>()) }
}

pub fn Opinions.held(self, who: Size, team: Str) -> Opinion { @by_resident[who].get(team) else 0 }

pub fn Opinions.hear(edit self, remark: Remark) {
  // It moves the listener's opinion of that team one step the way it points, and no other.
  claim every who in 0..@by_resident.size {
    every team: Text {
      was = (old self).held(who, team)
      @held(who, team) == match (who == remark.listener and team == remark.team, remark.tone) {
        (false, _) => was
        (true, :recommends) => min(was + 1, 3)
        (true, :warns) => max(was - 1, -3)
      }
    }
  }

  step = match remark.tone {
    :recommends => 1
    :warns => -1
  }

  moved = @held(remark.listener, remark.team) + step
  @by_resident[remark.listener][remark.team] = moved.clamp(-3, 3)
}
