// The shape of a pitched roof.

import ./geometry { Coordinate, Rect, max_length }

// A level line across the whole footprint. One that runs north-south lies at an x, and one that
// runs east-west at a y.
pub type Ridge = north_south(Coordinate) | east_west(Coordinate)

// How far a ridge is above the eaves, in centimeters.
pub type Rise = Int where 1 <= it <= max_length, "a roof's rise has to be from 1 cm to 10,000 km"

// On each side of the ridge, one flat face falls evenly to the eaves at the footprint's edge. A
// ridge on an edge makes a lean-to, with one face.
pub data Roof { ridge: Ridge, rise: Rise }

pub fn Ridge.is_over(self, footprint: Rect) -> Bool {
  match self {
    :north_south(x) => footprint.west <= x <= footprint.east
    :east_west(y) => footprint.south <= y <= footprint.north
  }
}
