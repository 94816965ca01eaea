// A parish, and which parishes count as its neighbors.
import json { Json }

pub type ParishName = Text
  where not it.is_blank() and it.char_count() <= 120, "must have 1 to 120 characters"

pub type Latitude = F64 where -90.0 <= it <= 90.0
pub type Longitude = F64 where -180.0 <= it <= 180.0

// The position is that of the parish church, in degrees.
pub data Parish is Json { name: ParishName, latitude: Latitude, longitude: Longitude }

// About five miles, or an easy walk to church.
const neighbor_km = 8.0
const earth_radius_km = 6371.0

// The distance along the ground, by the haversine formula.
fn Parish.km_from(self, other: Parish) -> F64 {
  (here, there) = (@latitude.to_radians(), other.latitude.to_radians())
  north = ((there - here) / 2.0).sin()
  east = ((other.longitude - @longitude).to_radians() / 2.0).sin()
  haversine = north * north + here.cos() * there.cos() * east * east

  // Rounding can take it just past 1 for opposite sides of the globe.
  2.0 * earth_radius_km * min(haversine, 1.0).sqrt().asin()
}

pub fn Parish.is_near(self, other: Parish) -> Bool { @km_from(other) <= neighbor_km }

// Which strip of latitude the parish is in. A strip is 11 km wide, so a parish's neighbors are all
// in its own strip or the two beside it.
pub fn Parish.strip(self) -> Int {
  (@latitude * 10.0).floor().to_int() else panic("a latitude is between -90 and 90")
}
