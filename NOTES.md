# Notes

## Open questions
SPEC.md is silent on these. A wrong "yes" costs a resident more than a wrong "no", so they're sorted by what happens if the library's answer isn't the owner's.

### It could say "yes" wrongly
- **Should the rectangles of one zone share a cap?** Here they don't. An L-shaped garden has to be given as two zones with two names, and each gets the whole cap: with 30 m² on each, a 60 m² shed across both passes. An overlay can carry a shared cap, but only over a rectangle. The alternative is a zone made of several rectangles.
- **Are plots rectangles?** SPEC.md says so only of zones and overlays. Here plots and footprints are too, all along the map's axes. If the service passes the rectangle around a crooked plot, a box on the neighbor's corner of it can pass.
- **Are distances measured from the plot's boundaries or the zone's?** Here from the plot's. So in a zone that starts 5 m from the street, a box on the zone's edge keeps a front setback of 3 m.
- **Should a building that's wholly off the plot be rejected?** Here it's ignored, so the service may pass a whole street's. But one in the wrong coordinates then silently counts toward no cap.

### It could say "no" wrongly
- **May an overlay relax a zone?** Here it can't. It only adds rules, so the strictest one decides.
- **May a plot that's already over a cap build upward?** Here it can't: a box in that zone or overlay is refused even if it covers no new ground.
- **May one build on land that's in no zone?** Here one can't, even under an overlay.

### The verdict is the same either way
- **Are slopes of 1 in 1 and of 100 in 100 the same rule?** Here they're two, and a zone that gives both has both reported, in the same words. So are two different slopes that come to the same height over the box. The alternatives are to merge equal slopes, or to put a slope's numbers in its wording.
- **Are "Tuin", "tuin" and "Tuin " the same name?** Here names are compared byte for byte, so a plan may have all three, or "Café" in both of its Unicode spellings, or an empty name. A resident couldn't tell some of those apart. The alternative is to refuse such a plan.
- **Are the slow cases under Speed in README.md acceptable?** Here they're left, since they take tens of thousands of zones from south to north, or thousands of buildings on one plot. Cutting crooked shapes into thin strips could get there.

## Rules that must always hold
1. If I'm told a tallest height, my box passes at that height and at any lower one.
2. I'm never told less than I may build: one centimeter more fails, and if I'm told no height, none passes.
3. A box that crosses zones satisfies each zone and overlay on the part inside it, and no rule is held against a part outside it.
4. Ground under several footprints counts once, to the square centimeter.
5. I'm told once of every rule that my box breaks, and of none that it doesn't.
6. Nothing passes that stands on my neighbor's land, or on land that the plan doesn't zone.
7. What I'm shown is true: the highlighted part, the limit, the actual value, and the area that's off the plot or unzoned.
8. If a plan is refused, the reason is true of the zones or overlays that it names.

## Other rules
- A limit may be met exactly. One that falls between whole centimeters, or square centimeters, is rounded down.
- Rectangles that only share an edge or a corner don't overlap, so a box that ends on a zone's edge isn't in that zone.
- Buildings that already stand only count toward caps, and only where they're on the plot. They aren't checked themselves.
- The part of a box that's off the plot is reported once, as that. The other rules are applied to the rest.
- A rule that one zone or overlay gives twice is reported once, in the place of its first mention.
- Violations come in this order: off the plot, unzoned, the zones' rules, the overlays' rules. Zones, overlays and rules keep the order that the plan gave them.
