import random
import ./samples { ferry, four_villages, one_reach, upton }
import ./weather { Seed }

test "a river needs water, and two or more villages that can be told apart" {
  expect four_villages().flaw() is none

  var dry = four_villages()
  for edit reach in dry.reaches { reach.inflow = 0 }
  expect dry.flaw() == :no_water

  var twins = four_villages()
  twins.reaches[1].villages[0].name = "UPTON"
  expect twins.flaw() == :repeated_name

  alone = Reach { inflow: 1, villages: [Village { name: "Upton", side: :left }] }
  expect River { reaches: [alone] }.flaw() == :too_few_villages
  expect River { reaches: [] }.flaw() == :too_few_villages
}

// Each row is one letter, in either case and typed in several ways. A dot above is U+0307.
const letters: List<List<Text>> = [
  ["i", "I", "ı", "İ", "I\u{307}", "i\u{307}"],
  ["í", "Í", "i\u{301}", "ı\u{301}", "İ\u{301}"],
  ["ị", "Ị", "ı\u{323}", "İ\u{323}", "I\u{323}\u{307}"],
  ["í\u{307}", "I\u{301}\u{307}"],
  ["z", "Z"],
  ["ż", "Ż", "z\u{307}"],
  ["s", "S"],
  ["ş", "Ş", "S\u{327}"],
]

fn type_out(edit rng: random.Rng, rows: [Int]) -> Text {
  var name = ""
  for row in rows { name += letters[row][rng.below(letters[row].size)] }
  name
}

test "two names are repeated just when they have the same letters" (seed: Seed) {
  var rng = random.new(seed)
  rows = List.filled_by(1 + rng.below(6), _ => Int(rng.below(letters.size)))
  at = rng.below(rows.size)
  for row in 0..letters.size {
    left = Village { ..upton, name: type_out(edit rng, rows) }
    right = Village { ..ferry, name: type_out(edit rng, rows[..at] + [row] + rows[at + 1..]) }
    expect (one_reach(4_000, left, right).flaw() == :repeated_name) == (row == rows[at])
  }
}

test "a river has at most 12 reaches" {
  var river = four_villages()
  river.reaches.grow_to(12, Reach {})
  expect river.flaw() is none
  river.reaches.push(Reach {})
  expect river.flaw() == :too_long
}

test "a reach that makes no sense can't be read" {
  reach = each(
    `{"width":0}`,
    `{"inflow":-1}`,
    `{"villages":[{"name":"A","side":"left"},{"name":"B","side":"left"}]}`,
    `{"villages":[{"name":"A","side":"left","fields":0}]}`,
    `{"villages":[{"name":" ","side":"left"}]}`,
    `{"villages":[{"name":"A\nB","side":"left"}]}`,
  )

  expect json.decode<River>("\{\"reaches\":[{reach}]}") fails json.Error { .. }
}
