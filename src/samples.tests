// Rivers that several modules' tests share.
import json
import ./river { Reach, River, Village }

// Upton and Ferry face each other, and Lowfield and Millbrook are downstream of them. A test may
// give them other names, even ones that a River can't hold.
pub fn river_json(
  first: Str = "Upton",
  second: Str = "Ferry",
  third: Str = "Lowfield",
  fourth: Str = "Millbrook",
) -> Text {
  reaches = [reach_json(4_000, first, second), reach_json(1_200, third, fourth)]
  json.object().raw_list("reaches", reaches).finish()
}

fn reach_json(inflow: Int, left: Str, right: Str) -> Text {
  villages = [(left, "left"), (right, "right")].map(((name, side)) => {
    json.object().put("name", name).put("side", side).finish()
  })

  json.object().put("width", 20).put("inflow", inflow).raw_list("villages", villages).finish()
}

pub fn four_villages() -> River {
  json.decode<River>(river_json()) catch _ { panic("the sample is valid") }
}

pub const upton = Village { name: "Upton", side: :left }
pub const ferry = Village { name: "Ferry", side: :right }

pub fn one_reach(inflow: river.Inflow, left: Village = upton, right: Village = ferry) -> River {
  River { reaches: [Reach { inflow, villages: [left, right] }] }
}
