# What Fits on This Plot

Residents ask their municipality the same questions about sheds and extensions every week: may I build this here, and if not, what may I build? This library answers those questions for a map service that's written in Rust. The library itself is written in Stet.

You give it a zoning plan, a resident's plot with the buildings that stand on it, and the shed or extension as a box with a flat top or a pitched roof. It returns each rule that the box breaks, and the tallest version that's allowed on the same footprint. If the box is too close to one boundary, it also says how far to move it, and how tall it could be there.

## Try it
You need `stet` and `cargo`. From this folder, build the library as a Rust crate, and then ask the small caller in hosts/rust about a made-up street. The numbers are the footprint's west, south, east and north sides, and then the height, all in centimeters.

    stet release --lib rust plotfit.stet -o dist/rust
    cargo run -q --manifest-path hosts/rust/Cargo.toml -- "Lindelaan 1" 300 1400 950 1800 400

```text
It doesn't fit:
- Achtertuin: 4.00 m tall, but the slope from the right boundary allows 3.50 m
The tallest on this footprint is 3.50 m.
```

For a roof, add `x` for a ridge that runs north-south or `y` for one that runs east-west, then that coordinate of the ridge, and the rise.

    cargo run -q --manifest-path hosts/rust/Cargo.toml -- "Lindelaan 1" 0 2400 400 3000 450 x 200 180

```text
It fits.
The tallest on this footprint is 4.80 m, with eaves at 3.00 m.
```

A shed that's too close to a boundary is told where it could go.

    cargo run -q --manifest-path hosts/rust/Cargo.toml -- "Lindelaan 3" 1500 2800 1800 3100 240

```text
It doesn't fit:
- Dijk: 1.00 m from the rear boundary, but 2.00 m is required
No height is allowed on this footprint.
Moved 1.00 m away from the rear boundary, the tallest is 2.50 m.
```

## Use it from Rust
Build the crate as above, and add `stet_plotfit = { path = "dist/rust" }` to your dependencies, with the path as seen from your Cargo.toml. You then make two calls. `Plan::compile` takes the zones and the overlays, and `check` answers one question about that plan.

Zones divide up the land, and an overlay adds rules on top of them, such as along a dike. **A `District` is a zone or an overlay.** It has a name, one or more rectangles and a list of rules. Lengths are whole centimeters, and areas are square centimeters.

This program makes a plan with one zone and no overlays, and asks about a shed that's 20 cm too tall.

```rust
use stet_plotfit::{check, Boundary, Direction, District, Plan, Plot, Proposal, Rect, Ridge, Roof, Rule};

fn main() -> Result<(), Box<dyn std::error::Error>> {
    let bounds = Rect { west: 0, south: 0, east: 1000, north: 3000 };
    let rules = vec![Rule::MaxHeight(300), Rule::Setback(Boundary::Rear, 100)];
    let rects = vec![
        Rect { west: 700, south: 500, east: 1000, north: 1500 }, // beside the house
        Rect { west: 0, south: 1500, east: 1000, north: 3000 },  // behind it
    ];
    let plan = Plan::compile(&[District { name: "Tuin".into(), rects, rules }], &[])?;

    let plot = Plot { bounds, street: Direction::South, buildings: vec![] };
    let footprint = Rect { west: 100, south: 2600, east: 400, north: 2900 };
    let roof = Some(Roof { ridge: Ridge::NorthSouth(250), rise: 100 }); // or None, for a flat top
    let report = check(&plan, &plot, &Proposal { footprint, height: 320, roof })?;

    for violation in &report.violations {
        println!("{violation}");
    }
    if let Some(tallest) = report.tallest {
        println!("It may be {tallest} cm tall.");
    }
    Ok(())
}
```

It prints:

```text
Tuin: 3.20 m tall, but the limit is 3.00 m
It may be 300 cm tall.
```

### Plans
Zones mustn't overlap, each needs a `MaxHeight`, and no name may be used twice. Overlays may lie anywhere. They add their rules to the zones', so the strictest one decides.

A zone or overlay needs at least one rectangle. Its rectangles may touch or lie apart, but mustn't overlap. Each rule applies to all of them together, so give an L-shaped yard as one zone. As two zones, it would get its cap twice.

Compile a plan once, and share it between threads.

### Plots
A plot's boundaries are `Front`, `Rear`, `Left` and `Right`, as seen by someone who stands in the street and faces it.

**A plot has one front,** which is the side that you give as `street`. On a corner plot, the side along the second street is a left or right boundary, so a front setback doesn't hold along it.

**A plot has to be a rectangle along the map's axes.** Passing the rectangle around a crooked plot can give a wrong "yes": a box on the neighbor's corner of it can pass, distances come out too long, and a percentage is of too much ground.

### Rules
A box has to be wholly on the plot and on zoned land. It also has to keep the rules of each zone and overlay that it's in.

| Rule | The part of the box in that zone or overlay has to |
|-|-|
| `MaxHeight(h)` | be at most `h` tall |
| `Slope(Slope { from, base, rise, run })` | stay under a slope that's `base` high at the plot's boundary `from`, and goes up `rise` for each `run` |
| `Setback(boundary, d)` | keep at least `d` from that boundary of the plot |
| `MaxBuiltArea(a)` | leave at most `a` of the plot's ground there built on, counting the buildings that stand |
| `MaxCoverage(p)` | do the same, for `p` percent of that ground |
| `MaxEaves(h)` | have its eaves at most `h` high, even if no low edge lies there. A flat top's are at its full height |
| `MaxPitch(Pitch { rise, run })` | have no face over it that goes up more than `rise` for each `run` |

`MaxBuiltArea` and `MaxCoverage` are called caps. A cap is only held against a box that covers new ground in its zone or overlay, so a house that's over its cap may still be built upward. The other rules apply with or without new ground.

### Roofs
A box's `height` is that of its highest point. A roof's ridge runs across the whole footprint, either `NorthSouth` at an x or `EastWest` at a y. Its eaves are `rise` lower, at the footprint's edges. A ridge on an edge makes a lean-to, whose eaves are on its low side.

Height limits and slopes are held against the exact roof over the box's part in that zone or overlay, edges included.

### Reports
A box passes when its report has no `violations`. A broken rule comes with the name of its zone or overlay, the limit, the actual value, and the `pieces` of the footprint to highlight. There's one piece for each rectangle that the footprint reaches on the plot.

For a height limit or a slope, the actual value is the box's highest point over those pieces, rounded up. The limit is that value less what the box has to come down.

The report's `tallest` is for the same ridge and rise, so only the walls change. It's `None` if no height would pass, as when the footprint breaks a setback or a cap, the roof is too steep, or there's no room for 1 cm of wall.

### Suggestions
A box is moved when it breaks one or more setbacks, all from the same boundary, and any other violations are of height limits, slopes or eaves limits. It moves straight away from that `boundary`, by the least `distance` after which it breaks no setback from there, in any zone or overlay.

The report's `suggestion` has the moved `footprint` and `roof`, and the `tallest` height there with the same rise. That may be more or less than was asked for.

There's still no suggestion in these cases:
- The moved box would overlap a standing building.
- The moved box would fail at every height, as when it would be off the plot, over a cap or too close to another boundary.
- The box is wholly on standing buildings, since a story can't be moved.

**Only that one place is tried, so no suggestion doesn't mean that the box fits nowhere.**

### Invalid arguments
An empty rectangle, a height under 1 cm, or a coordinate or length beyond 10,000 km is rejected as an invalid argument. So is a ridge outside the footprint, a rise under 1 cm, or one that leaves the eaves under 1 cm.

NOTES.md has the rules that must always hold, and the finer points that this page leaves out.

## What's proved and what's only tested
Stet's compiler proves that the answers are right for every plan, plot and box that's accepted. That covers whether a box passes, its tallest height, each violation with its numbers, the suggestion, and whether a plan is refused. "Right" means what meaning.stet says, which states each rule for one square centimeter at a time.

The wording of an answer, which arguments are accepted, and everything in Rust are only tested. Nothing is proved about speed. The sections below give the full list.

To run the proofs and the tests, use `stet prove` and `stet test --scripts`.

### What's proved
These hold for every plan, plot and box that's accepted as an argument. A box passes when it has no violations. Where its height is changed below, it keeps its footprint, ridge and rise, and has at least 1 cm of wall.

**Whether a box passes**
- It passes exactly when each square centimeter of it is on the plot, is in a zone, and keeps the rules of each zone and overlay that it's in.
- No point of a passing roof is above a height limit or slope that applies there, even between whole centimeters. Such a rule is only reported if some point is above it.
- A cap counts each built square centimeter once, on all of the plot's ground in its zone or overlay. A percentage is of all that ground, rounded down once.
- A box that covers no new ground in a zone or overlay breaks none of its caps.
- A box fails at every height if it reaches off the plot, or if it covers new ground in a zone or overlay and leaves that over a cap.

**The tallest height**
- It leaves at least 1 cm of wall. The box passes at that height and below, and fails above it.
- If none is reported, the box fails at every height.

**Violations**
- Every broken rule is reported, with the name of its zone or overlay, and no other rule is.
- Ground that's off the plot is reported with its exact area, and so is unzoned ground on the plot. Neither is reported if there is none.
- No violation is listed twice, and they come in the order that NOTES.md gives. Two lines can still read the same, since slopes or pitch limits with different numbers are different rules, even if they're equally steep.
- The pieces to highlight are exactly the footprint's ground that's on the plot and in the rule's zone or overlay. There's one for each rectangle that it reaches, in the plan's order.
- A broken rule's two numbers are those in this table. Neither is negative, and the actual value is always on the wrong side of the limit.

| Rule | Actual value | Limit |
|-|-|-|
| Height limit | the box's highest point over the pieces, rounded up | the plan's height |
| Slope | the same | the actual value, less the fewest whole centimeters that the box must come down |
| Eaves limit | the height of the eaves | the plan's height |
| Pitch limit | the roof's rise | the greatest rise that keeps the rule with the same ridge |
| Setback | the distance from the boundary to the nearest piece | the plan's distance |
| Cap | the built area, old and new together | the greatest area that keeps the rule |

For a flat top, the first two rows come to the box's own height, and the greatest height that keeps the rule.

**Suggestions**
- The box is moved straight away from the boundary whose setbacks it breaks, by the fewest whole centimeters after which it breaks none from there. After any shorter move, it still breaks one. The suggestion gives that boundary, that distance and the new place.
- There's a suggestion exactly when all of these hold: some violations are of setbacks from one boundary, any others are of height limits, slopes or eaves limits, the box covers some new ground, and the moved box overlaps no standing building and passes at some height.
- The moved box has the same size, its roof has the same shape, and it's wholly on the plot.
- How zones, overlays and standing buildings are cut into rectangles never changes a suggestion.
- The suggested height leaves at least 1 cm of wall. The moved box passes at that height and below, and fails above it.
- A suggestion changes neither the violations nor the tallest height on the box's own footprint.

**Plans**
- A plan is refused exactly when zones overlap, a zone or overlay has no rectangles or overlaps itself, a zone has no `MaxHeight`, or a name is used twice, spelled exactly alike. The reason that's given is true of the zones or overlays that it names.
- A plan that's accepted keeps its zones and overlays as they were given.
- Cutting a zone or overlay into other rectangles can change the pieces to highlight, and nothing else in a report.

**Crashes**
- Compiling and checking always end, and nothing overflows or panics, unless the system runs out of memory or won't provide random bytes.

### Where the proofs stop
- Passing only means keeping the plan's rules. A box that passes may overlap a building that stands.
- The proofs take the plot and its buildings as given. A box is only kept off a neighbor's land if the plot's rectangle has none of it.
- They take meaning.stet, with its parts in meaning/, as the law. It says what each rule asks of one square centimeter and the roof over it, and which side of a plot is its left.
- They don't say which arguments are accepted, such as which roofs fit a box. That's only tested.
- They end at the `Report` or `PlanError` that the Stet code returns, before it's put into words or passed to Rust.
- They don't say which fault is named if a plan has several, or how much time or memory a call takes.

### What's only tested
- The wording of each violation and of each reason for refusing a plan, and that it rounds no number.
- Which numbers are accepted as arguments, at both ends of each range, and which roofs are, with the reason for rejecting one.
- The Rust caller, with the eaves that it gives, its wording of a suggestion and when it blames the roof, passing values to and from Rust, and sharing a plan between threads.

The tests also compare whole reports with those of a slow model, on random plans and roofs.

### What's checked at run time
Every call checks the ranges of the arguments that Rust passes, and that a roof fits its box.

## Speed
With 100,000 rectangles, whether in as many zones or in a few, compiling takes under 0.15 s and checking a shed 1 to 5 ms, with or without a roof, since a check goes through all the rectangles. For a suggestion, finding the move takes under 10 ms, even past 100,000 rectangles, and the box is checked a second time at its new place.

Three cases are slower, and that's accepted:
- Many buildings on one plot. For each cap, 1,000 take 10 ms, 10,000 take about 1 s, and 30,000 take 5 to 11 s. If the box stands over all of them, looking for new ground takes as long as one more cap. That's also done, with or without a cap, for a box that could move wholly off its own footprint to a vacant place.
- Many buildings on a plot that also spans many rectangles of a capped zone or overlay, since each rectangle is measured against each building. With 100,000 rectangles and 1,000 buildings, a cap takes 0.1 s.
- Compiling rectangles that lie north and south of each other, in the zones or in one overlay. A column of 10,000 takes 0.1 s, two columns of 50,000 take 5 to 7 s, and one of 100,000 takes 12 to 18 s.
