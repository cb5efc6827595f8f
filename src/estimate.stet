// What a network says about a quake.
import json { Json }

// An offset can push a time outside the years that RFC 3339 can write in UTC. Readers couldn't
// parse any reply that had such a time.
const start_of_year_0 = Moment.from_seconds(-62_167_219_200)
const start_of_year_10000 = Moment.from_seconds(253_402_300_800)
pub type OriginTime = Moment where start_of_year_0 <= it < start_of_year_10000

pub type Latitude = F64 where -90.0 <= it <= 90.0
pub type Longitude = F64 where -180.0 <= it <= 180.0

// These are wider than any quake on record, and catch mistakes such as a depth in meters.
pub type Depth = F64 where -100.0 <= it <= 1_000.0
pub type Magnitude = F64 where -10.0 <= it <= 12.0

pub data Estimate is Json {
  time: OriginTime,
  latitude: Latitude,
  longitude: Longitude,
  depth_km: Depth,
  magnitude: Magnitude,
  stations: Size = 0,  // how many stations' readings went into it
}
