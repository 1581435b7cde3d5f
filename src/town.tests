import error

const two_friends = `
  {
    "corners": ["Station", "Park"],
    "residents": [
      {"name": "Ada", "need": "calls",
        "route": [{"corner": "Station", "at": "08:00"}, {"corner": "Park", "at": "08:59"}]},
      {"name": "Ben", "need": "data", "route": [{"corner": "Station", "at": "08:30"}]}
    ],
    "friendships": [["Ben", "Ada"]]
  }
  `

test "a town gives back the layout that it was made from" {
  layout = json.decode<Layout>(two_friends)
  expect Town(layout).layout() == layout
}

expect Town(json.decode<Layout>(two_friends)).friends() == [[1], [0]]

test "footfall counts each corner's passersby by the hour" {
  expect Town(json.decode<Layout>(two_friends)).footfall() == [
    Footfall { corner: "Station", hours: [HourCount { hour: 8, passersby: 2 }] },
    Footfall { corner: "Park", hours: [HourCount { hour: 8, passersby: 1 }] },
  ]
}

test "names that don't fit together are refused, with the field at fault" {
  (good, bad, field) = each(
    (`"Park"]`, `"Park", "Park"]`, "corners[2]"),
    (`"name": "Ben"`, `"name": "Ada"`, "residents[1].name"),
    (`"corner": "Park"`, `"corner": "Pier"`, "residents[0].route[1].corner"),
    (`["Ben", "Ada"]`, `["Ben", "Cy"]`, "friendships[0]"),
    (`["Ben", "Ada"]`, `["Ben", "Ben"]`, "friendships[0]"),
    (`["Ben", "Ada"]`, `["Ben", "Ada"], ["Ada", "Ben"]`, "friendships[1]"),
    (`["Ben", "Ada"]`, `["Ben", "Ada"], ["Ben", "Ada"]`, "friendships[1]"),
  )

  layout = json.decode<Layout>(two_friends.replace(good, bad))
  expect Town(layout) fails e and e.status == 400 and error.field_of(e) == field
}

test "nobody walks back in time, or is in two places at once" {
  layout = two_friends.replace("08:59", each("07:59", "08:00"))
  expect json.decode<Layout>(layout) fails json.Error { path: "residents[0].route", .. }
}

test "the first stop at 24:00 is the field at fault" {
  bens = two_friends.replace("08:30", "24:00")
  for (layout, field) in [
    (bens, "residents[1].route[0].at"),
    (bens.replace("08:59", "24:00"), "residents[0].route[1].at"),
  ] {
    expect Town(json.decode<Layout>(layout)) fails e and error.field_of(e) == field
  }
}
