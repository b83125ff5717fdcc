# Notes

## Rules that must always hold
1. A tallest height is exact, on my own footprint and on a suggested one. With the same roof, my box passes at that height and at any lower one that leaves 1 cm of wall, and one centimeter more fails. If I'm told that my footprint has no height, none passes there with that roof.
2. A box that crosses zones satisfies each zone and overlay on the part inside it, and no rule is held against a part outside it.
3. No point of a roof that passes is above a height limit or slope of the zone or overlay under it, and I'm told of such a rule only if some point is.
4. Nothing passes that stands on my neighbor's land, or on land that the plan doesn't zone.
5. A box that covers no new ground in a zone or overlay breaks no cap of it, and any other box that leaves it over a cap is refused. Ground under several footprints counts once, to the square centimeter.
6. I'm told once of every rule that my box breaks, and of none that it doesn't. What I'm shown is true: the highlighted pieces, the limit, the actual value, and the area that's off the plot or unzoned.
7. The suggested box is mine, only moved: it has the same size, and its roof has the same shape. It's moved no farther than it must be to keep the setbacks from that boundary.
8. A suggested box overlaps no standing building, and I get none for a box that covers no new ground.
9. A suggestion changes neither my violations nor the tallest height on my own footprint.
10. How a zone or overlay is cut into rectangles never changes whether my box passes, its tallest height, any limit or actual value, or a suggestion. Nor does how buildings are cut change a suggestion.
11. If a plan is refused, the reason is true of the zones or overlays that it names.

## Other rules
These are the ones that neither SPEC.md nor README.md gives.

### Plans and ground
- Names are compared byte for byte, so "Tuin", "tuin" and "Tuin " are three names, and a name may be empty.
- The ground between the rectangles of a zone or overlay isn't part of it.
- Rectangles that only share an edge or a corner don't overlap. So a box that ends on a zone's edge isn't in that zone, and a suggested box may touch a building.
- An overlay doesn't make up for a missing zone.
- Standing buildings only matter to caps and suggestions, and only where they're on the plot. They aren't checked themselves.
- New ground is ground on the plot that no standing building covers, and 1 cm² of it is enough.

### Roofs
- A ridge is level, and on each side of it one flat face falls evenly to the eaves. Nothing overhangs.
- The whole footprint shapes the roof, even where it's off the plot. Setbacks, caps and new ground go by the footprint alone.
- A limit may be met exactly, so a roof may touch a height limit or a slope.
- How far a box must come down is counted even if its walls aren't that tall. A slope's reported limit needn't be the slope's own height at any point.
- A pitch limit applies to each face that's over at least 1 cm² of the box's part in that zone or overlay. A flat top always keeps it, and its reported limit is 0 if only a flat top would.

### Reports
- The part of a box that's off the plot is reported once, as that. The other rules are applied to the rest.
- Violations come in this order: off the plot, unzoned, the zones' rules, the overlays' rules. Zones, overlays and rules keep the order that the plan gave them, and a rule that's given twice takes the place of its first mention.
- If no height is allowed, the small caller adds "with this roof" just when the box has a roof, and no violation is of a setback or a cap, or is ground that's off the plot or unzoned. It does so even under a limit of 0 cm, where no roof would do.
