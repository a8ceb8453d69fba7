// A river that several modules' tests share.
import json
import ./river { River }

// Upton and Ferry face each other, and Lowfield and Millbrook are downstream of them.
pub const river_json = `
  {"reaches":[
    {"inflow":4000,"villages":[{"name":"Upton","side":"left"},{"name":"Ferry","side":"right"}]},
    {"inflow":1200,"villages":[{"name":"Lowfield","side":"left"},{"name":"Millbrook","side":"right"}]}
  ]}
  `

pub fn four_villages() -> River { json.decode<River>(river_json) }
