// A team's plan for the day: where its stalls stand, when, and what they offer.
import codec
import error
import json { Json }
import sha256
import ./clock_time { ClockTime }
import ./district { Name, StallHours }
import ./invalid
import ./town { Need, Town }

// The gift draws a crowd, but it isn't what anybody needs.
pub table Offer | suits: Need? {
  cheap_calls   | some(:calls)
  big_data      | some(:data)
  family_plan   | some(:family)
  free_gift     | none
}

pub type TalkMinutes = Int where 1 <= it <= 60

pub data Stall {
  corner: Name,
  opens: ClockTime,
  closes: ClockTime,
  offer: Offer,
  talk_minutes: TalkMinutes,  // How long it spends with each resident who stops.
} where opens.minutes + talk_minutes <= closes.minutes, "must be open for at least one talk"

pub fn Stall.minutes_open(self) -> Int { @closes.minutes - @opens.minutes }

pub type Stalls = List<Stall> where it.size <= 4

pub data Plan is Json { stalls: Stalls }

// The value for an ETag header, with its quotes.
pub fn Plan.etag(self) -> Text { "\"{codec.hex(sha256.sha256(json.encode(self)))}\"" }

// Whether an If-Match header is `*`, or lists this plan's ETag. A weak one never matches.
// `Request.check_preconditions` would also obey other headers, and refuse a long list.
pub fn Plan.satisfies_if_match(self, header: [u8]) -> Bool {
  etag = @etag()
  header == "*" or header.split(',').any(listed => listed.trim() == etag.bytes)
}

// Fails with a 400 unless the plan fits the town and the team's hours.
pub fn Plan.check(self, town: Town, hours: StallHours) {
  claim succeeds
    == (@stalls.all(stall => town.corners.has(stall.corner))
      and @stalls.sum(stall => stall.closes.minutes - stall.opens.minutes) <= hours * 60)

  if @stalls.find_where(stall => not town.corners.has(stall.corner)) is some(i) {
    fail invalid.field("stalls[{i}].corner", "isn't one of the corners")
  }

  minutes = @stalls.sum(stall => stall.minutes_open())
  if minutes > hours * 60 {
    fail error.bad_request(
      "the stalls are open for {minutes} minutes in all, and a team has {hours * 60}",
      code: "too_many_hours",
    )
  }
}
