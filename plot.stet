// A resident's land, and what they'd like to build on it.

import ./geometry { Rect, max_length }

// A piece of land, with the footprints of the buildings that already stand there.
pub data Plot { bounds: Rect, buildings: List<Rect> }

// A building's height above the ground, in centimeters.
pub type Height = Int where 1 <= it <= max_length

// A box with a flat top.
pub data Proposal { footprint: Rect, height: Height }
