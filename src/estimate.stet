// What a network says about a quake.
import json { Json }

pub type Latitude = F64 where -90.0 <= it <= 90.0
pub type Longitude = F64 where -180.0 <= it <= 180.0

// These are wider than any quake on record, and catch mistakes such as a depth in meters.
pub type Depth = F64 where -100.0 <= it <= 1_000.0
pub type Magnitude = F64 where -10.0 <= it <= 12.0

pub data Estimate is Json {
  time: Moment,
  latitude: Latitude,
  longitude: Longitude,
  depth_km: Depth,
  magnitude: Magnitude,
  stations: Size = 0,  // how many stations' readings went into it
}
