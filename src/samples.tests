// Rivers that several modules' tests share.
import json
import ./river { Reach, River, Village }

// Upton and Ferry face each other, and Lowfield and Millbrook are downstream of them.
pub const river_json = `
  {"reaches":[
    {"width":20,"inflow":4000,
     "villages":[{"name":"Upton","side":"left"},{"name":"Ferry","side":"right"}]},
    {"width":20,"inflow":1200,
     "villages":[{"name":"Lowfield","side":"left"},{"name":"Millbrook","side":"right"}]}
  ]}
  `

pub fn four_villages() -> River {
  json.decode<River>(river_json) catch _ { panic("the sample is valid") }
}

pub const upton = Village { name: "Upton", side: :left }
pub const ferry = Village { name: "Ferry", side: :right }

pub fn one_reach(inflow: river.Inflow, left: Village = upton, right: Village = ferry) -> River {
  River { reaches: [Reach { inflow, villages: [left, right] }] }
}
