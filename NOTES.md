# Notes

## Open questions
SPEC.md is silent on these. Where there was a stricter answer, the library takes it, since a wrong "yes" costs a resident more than a wrong "no".

- **May an overlay relax a zone?** Here it can't. It only adds rules, so the strictest one decides.
- **May a plot that's already over a cap build upward?** Here it can't: a box in that zone or overlay is refused even if it covers no new ground.
- **May one build on land that's in no zone?** Here one can't, even under an overlay.
- **Are distances measured from the plot's boundaries or the zone's?** Here from the plot's.
- **Are plots rectangles?** SPEC.md says so only of zones and overlays. Here plots and footprints are too, all along the map's axes.

## Rules that must always hold
1. If I'm told a tallest height, my box passes at that height and at any lower one.
2. I'm never told less than I may build: one centimeter more fails, and if I'm told no height, none passes.
3. A box that crosses zones satisfies each zone and overlay on the part inside it, and no rule is held against a part outside it.
4. Ground under several footprints counts once, to the square centimeter.
5. I'm told once of every rule that my box breaks, and of none that it doesn't.
6. Nothing passes that stands on my neighbor's land, or on land that the plan doesn't zone.
7. What I'm shown is true: the highlighted part, the limit, the actual value, and the area that's off the plot or unzoned.
8. If a plan is refused, the reason is true of the zones or overlays that it names.

## Other rules
- A limit may be met exactly. One that falls between whole centimeters, or square centimeters, is rounded down.
- Rectangles that only share an edge or a corner don't overlap, so a box that ends on a zone's edge isn't in that zone.
- Buildings that already stand only count toward caps, and only where they're on the plot. They aren't checked themselves.
- The part of a box that's off the plot is reported once, as that. The other rules are applied to the rest.
- A rule that one zone or overlay gives twice is reported once, in the place of its first mention.
- Violations come in this order: off the plot, unzoned, the zones' rules, the overlays' rules. Zones, overlays and rules keep the order that the plan gave them.
