// What a plan can ask of a building.

import ./geometry { Length, Rect }

// A limit on the part of a building that's inside a zone or an overlay.
pub type Rule =
  // The building may be this tall at most. With 0, nothing may be built.
  | max_height(Length)

// A zone or an overlay: a piece of the map, and the rules that apply on it.
pub data District { name: Text, bounds: Rect, rules: List<Rule> }
