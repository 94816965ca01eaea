// A parish, and which parishes count as its neighbors.
import json { Json }

pub type ParishName = Text
  where not it.is_blank() and it.char_count() <= 120, "must have 1 to 120 characters"

pub type Latitude = F64 where -90.0 <= it <= 90.0
pub type Longitude = F64 where -180.0 <= it <= 180.0

// The position is that of the parish church, in degrees.
pub data Parish is Json { name: ParishName, latitude: Latitude, longitude: Longitude }
