// A river that several modules' tests share.
import json
import ./river { River }

// Upton and Ferry face each other, and Lowfield and Millbrook are downstream of them.
pub const river_json = `
  {"reaches":[
    {"width":20,"inflow":4000,
     "villages":[{"name":"Upton","side":"left"},{"name":"Ferry","side":"right"}]},
    {"width":20,"inflow":1200,
     "villages":[{"name":"Lowfield","side":"left"},{"name":"Millbrook","side":"right"}]}
  ]}
  `

pub fn four_villages() -> River {
  json.decode<River>(river_json) catch _ { panic("the sample is valid") }
}
