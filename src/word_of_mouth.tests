import ./customers { Contract }

fn customer_of(team: Str, suits: Bool) -> Record {
  var record = Record()
  record.sign(Contract { team, day: 1, offer: :big_data, talk_minutes: 10, suits })
  record
}

// Resident 0 has one friend, and resident 2 has none. Returns what's said in a thousand such
// nights.
fn talk_of(before: Record, after: Record) -> List<Remark> {
  var rng = random.new(1), said = List<Remark>()
  for _ in 0..1_000 {
    said += remarks(
      [[1], [0], []],
      [before, Record(), Record()],
      [after, Record(), Record()],
      edit rng,
    )
  }

  said
}

const praise = Remark { speaker: 0, listener: 1, team: "red", tone: :recommends }
const warning = Remark { ..praise, tone: :warns }

test "happy customers recommend their team to their friends, and others keep quiet" {
  (happy, unhappy) = (customer_of("red", true), customer_of("red", false))
  said = talk_of(happy, happy)
  expect 110 <= said.size <= 190 and said.all(remark => remark == praise)
  expect talk_of(unhappy, unhappy).is_empty()
}

test "an unhappy customer warns their friends as they leave, and a happy one doesn't" {
  said = talk_of(customer_of("red", false), each(Record(), customer_of("blue", false)))
  expect 440 <= said.size <= 560 and said.all(remark => remark == warning)
  expect talk_of(customer_of("red", true), Record()).is_empty()
}

test "each remark moves one listener's opinion of one team, up to a point" {
  var opinions = Opinions(2)
  for _ in 0..5 { opinions.hear(praise) }
  expect opinions.held(1, "red") == 3
    and opinions.held(1, "blue") == 0
    and opinions.held(0, "red") == 0
  opinions.hear(warning)
  expect opinions.held(1, "red") == 2
  for _ in 0..9 { opinions.hear(warning) }
  expect opinions.held(1, "red") == -3
}
