# Notes

## Open questions
- Should the small caller still say "with this roof" where a height limit, slope or eaves limit allows 0 cm? No roof would do there either, and nor would a flat top. The ticket lists the violations that change the words and says that otherwise they stay, so they stay. The Lindelaan has no such limit.
- Is it acceptable that telling a story from a new box is slow over thousands of buildings? It's the search for new ground that caps already use, and it's only made if the box could otherwise move wholly off its own footprint. Over 1,000 buildings it takes 5 ms, and over 30,000 about 4 s. It's taken to be part of the slow case of many buildings in README.md.

## Rules that must always hold
1. If I'm told a tallest height, my box passes at it with the same roof, and at any lower one that leaves 1 cm of wall.
2. I'm never told less than I may build: one centimeter more fails, and if I'm told no height, none passes with the same roof.
3. A box that crosses zones satisfies each zone and overlay on the part inside it, and no rule is held against a part outside it.
4. Ground under several footprints counts once, to the square centimeter.
5. I'm told once of every rule that my box breaks, and of none that it doesn't.
6. Nothing passes that stands on my neighbor's land, or on land that the plan doesn't zone.
7. What I'm shown is true: the highlighted pieces, the limit, the actual value, and the area that's off the plot or unzoned.
8. If a plan is refused, the reason is true of the zones or overlays that it names.
9. How a zone or overlay is cut into rectangles never changes whether my box passes, its tallest height, or any limit or actual value.
10. A box that covers no new ground in a zone or overlay breaks no cap of it, and any other box that leaves it over a cap is refused.
11. No point of a roof that passes is above a height limit or slope of the zone or overlay under it, and I'm told of such a rule only if some point is.
12. The suggested box is mine, only moved: it has the same size, and its roof has the same shape.
13. A suggestion changes neither my violations nor the tallest height on my own footprint.
14. A suggested box passes at its height, and overlaps no standing building. I get none for a box that covers no new ground.
15. I'm never told to move farther than I must to keep the setbacks from that boundary.
16. How zones, overlays and buildings are cut into rectangles never changes a suggestion.

## Other rules
### Plans
- A zone or overlay has one name, one list of rules, and one or more rectangles, which may touch or lie apart. Its ground is what they cover, and nothing between them.
- A plan is refused if a zone or overlay has no rectangles, or if two of its rectangles overlap.
- Rectangles that only share an edge or a corner don't overlap, so a box that ends on a zone's edge isn't in that zone.
- Overlays only tighten. They add rules, so the strictest one decides.
- Unzoned land allows nothing, even under an overlay.
- Names are compared byte for byte, so "Tuin", "tuin" and "Tuin " are three names, and a name may be empty.
- The slow cases under Speed in README.md are acceptable.

### Plots and boxes
- Plots and footprints are rectangles along the map's axes.
- Distances are from the plot's boundaries, and not the zone's. A setback goes by the nearest point of the box's whole part in that zone or overlay.
- Buildings that already stand only matter to caps and suggestions, and only where they're on the plot. A box may overlap one and pass. One that's wholly off the plot is ignored. They aren't checked themselves.
- A cap counts all that's built on the plot's ground in any of the rectangles, even those that the box doesn't reach. A percentage is of all that ground, rounded down once.
- New ground is ground on the plot that no standing building covers. With even 1 cm² of it in a zone or overlay, a box is held to that one's caps, against all that's built on. The other rules apply with or without it.
- A limit may be met exactly. One that falls between whole centimeters, or square centimeters, is rounded down.

### Roofs
- A box has a flat top or a roof, and its height is that of its highest point. The eaves are at that height less the rise, and a flat top's are at its full height.
- A ridge is level, and runs north-south or east-west across the whole footprint. On each side of it, one flat face falls evenly to the eaves at the footprint's edge. A ridge on an edge makes a lean-to, with one face. Nothing overhangs.
- The whole footprint shapes the roof, even where it's off the plot.
- A ridge outside the footprint, a rise under 1 cm, or a rise that leaves the eaves under 1 cm is an invalid argument.
- A height limit or a slope is held against the unrounded roof over the box's part in that zone or overlay, edges included.
- Its actual value is the roof's highest point over that part, rounded up. Its limit is that value less the fewest whole centimeters that the box must come down, even if the walls aren't that tall. So a slope's limit needn't be the slope's own height at any point.
- An eaves limit applies wherever the box has a part, even if no low edge lies there: under rule 3, each part has the whole box's eaves. An eaves limit doesn't stand in for a zone's height limit.
- A pitch limit applies to each face that's over at least 1 cm² of the part, and a flat top always keeps it. Its actual value is the roof's rise. Its limit is the greatest whole rise that would keep it with the same ridge, or 0 if only a flat top would.
- The tallest height is for the same footprint, ridge and rise, so only the walls change. There's none if the roof is too steep, or if the eaves would have to be under 1 cm.
- Setbacks, caps and new ground go by the footprint alone.

### Reports
- The part of a box that's off the plot is reported once, as that. The other rules are applied to the rest.
- A broken rule is reported once, with one piece to highlight for each rectangle that the footprint reaches on the plot, in the plan's order.
- A rule that one zone or overlay gives twice is reported once, in the place of its first mention. Slopes or pitch limits with different numbers are different rules, even if they're equally steep.
- Violations come in this order: off the plot, unzoned, the zones' rules, the overlays' rules. Zones, overlays and rules keep the order that the plan gave them.
- If no height is allowed, the small caller adds "with this roof" only if the box has a roof, and no violation is of a setback or a cap, or is ground that's off the plot or unzoned.

### Suggestions
- A box is moved when it breaks one or more setbacks, all from the same boundary, and any other violations are of height limits, slopes or eaves limits.
- The box moves straight away from that boundary, by the fewest whole centimeters after which it breaks no setback from that boundary, in any zone or overlay. Its roof moves with it.
- Only that place is tried. If the box would pass at no height there, there's no suggestion.
- The suggested height is the tallest at the new place with the same rise, so rules 1 and 9 hold for it, and one centimeter more fails. It may be more or less than the height that was asked for.
- There's no suggestion if the moved footprint overlaps a standing building by even 1 cm², whether or not the box's own footprint does. It may touch one.
