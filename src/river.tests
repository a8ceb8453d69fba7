import ./samples { four_villages }

test "a river needs water, and two or more villages that can be told apart" {
  expect four_villages().flaw() is none

  var dry = four_villages()
  for edit reach in dry.reaches { reach.inflow = 0 }
  expect dry.flaw() == :no_water

  var twins = four_villages()
  twins.reaches[1].villages[0].name = "UPTON"
  expect twins.flaw() == :repeated_name

  alone = Reach { inflow: 1, villages: [Village { name: "Upton", side: :left }] }
  expect River { reaches: [alone] }.flaw() == :too_few_villages
  expect River { reaches: [] }.flaw() == :too_few_villages
}

test "a river has at most 12 reaches" {
  var river = four_villages()
  river.reaches.grow_to(12, Reach {})
  expect river.flaw() is none
  river.reaches.push(Reach {})
  expect river.flaw() == :too_long
}

test "a reach that makes no sense can't be read" {
  reach = each(
    `{"width":0}`,
    `{"inflow":-1}`,
    `{"villages":[{"name":"A","side":"left"},{"name":"B","side":"left"}]}`,
    `{"villages":[{"name":"A","side":"left","fields":0}]}`,
    `{"villages":[{"name":" ","side":"left"}]}`,
    `{"villages":[{"name":"A\nB","side":"left"}]}`,
  )

  expect json.decode<River>("\{\"reaches\":[{reach}]}") fails json.Error { .. }
}
