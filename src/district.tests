fn at(text: Str) -> Moment { time.parse(text) else panic("the time is valid") }

test "the next night is at the chosen hour, and at least an hour away" {
  (night_hour, now, expected) = each(
    (2, "2027-03-01T09:00:00Z", "2027-03-02T02:00:00Z"),
    (2, "2027-03-02T01:00:00Z", "2027-03-02T02:00:00Z"),
    (2, "2027-03-02T01:00:01Z", "2027-03-03T02:00:00Z"),
    (2, "2027-03-02T02:00:00Z", "2027-03-03T02:00:00Z"),
    (0, "2027-12-31T22:00:00Z", "2028-01-01T00:00:00Z"),
    (23, "2999-02-28T23:30:00Z", "2999-03-01T23:00:00Z"),
  )

  expect Setup { name: "a", teams: ["red"], night_hour }.night_after(at(now)) == at(expected)
}
