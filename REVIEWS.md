# Reviews

## 2027-01-07, at b799ee1
**No bug found.**

### What was tried
All of it went through a release of the Rust crate.
- 2,000,000 random boxes, with whole reports compared against a separate model written for this review. They had all seven rules, roofs, lean-tos and all four streets, on tiny plots with many ties, at national grid coordinates, at the map's edge and across the whole map. All agreed. Each tallest height passed when it was asked for, and so did each of 89,000 suggestions, which failed at 1 cm more.
- 200,000 random plans, each refused just when README.md says. Also an empty plan, odd names, and numbers out of range.
- The small caller, with README.md's examples, the largest numbers and bad arguments.
- Eight threads on one plan, for 1,200,000 checks. The answers were the same, and memory didn't grow.
- 100,000 zones, overlays, rules or copies of one building, each in about 0.1 s or less. The slow cases are no slower than README.md says: 7 s for a cap with 30,000 buildings, and 9 s to compile a column of 100,000 zones.

### For the owner to decide
These follow NOTES.md or README.md, so they aren't bugs, but each could hurt a resident. They use the plot, house and zones of TICKET.md's cases unless they say otherwise, and the boxes are flat and 250 tall.

1. **A shed can be told to move into the house.** Give Erf a right setback of 300, and ask for (800, 800, 1000, 1200). The answer is "Moved 3.00 m away from the right boundary, the tallest is 9.00 m." That's (500, 800, 700, 1200), wholly inside the house, at the house's height limit. With a setback of 100, the shed (700, 800, 1000, 1200) is moved 1 m into the house. Nothing in the report says so. Should a move onto a standing building be left out, or flagged?
2. **A plot that isn't a rectangle can get a wrong "It fits."** If the corner (800, 2800, 1000, 3000) is the neighbor's, and the map service passes the rectangle around the plot, a shed on that corner passes. README.md warns of it, but the library can't tell. Does the map service refuse such plots?
3. **A yard that's given as two zones gets its cap twice.** Zone the whole plot as "Erf" south of y 2000 and "Erf " (with a space) north of it, each with a cap of 30 m², and leave out the house. The 60 m² box (0, 1700, 1000, 2300) fits. As one zone, it's refused. Should names that differ only in spaces or case be refused?
4. **Some boxes that a move would mend get no suggestion.**
   - The ticket's distance can be too short. Overlay Pad is (100, 1500, 1000, 3000), with a left setback of 200. The shed (50, 2400, 450, 2800) breaks only that, by 100. Moved 100, it still breaks the same setback, so it's told nothing. Moved 150, it fits.
   - Two zones that meet at y 2600 each have a left setback of 100. The shed (0, 2400, 400, 2800) has two violations, and so is told nothing, though one move of 100 mends both.
   - With a left setback of 100, the shed (0, 2400, 950, 2800) would leave the plot. The ticket's wording gives it a suggestion, and the program doesn't. That's the open question in NOTES.md.
5. **A suggested move can be far longer than is needed.** Overlay Dijk is (0, 2900, 1000, 3000), with a rear setback of 500. The shed (300, 2610, 700, 2910) is told to move 4.10 m, as the ticket asks. It fits after 0.10 m.

## 2027-01-07, second review, at db256f1
**No bug found.**

### What was tried
This review looked where the one above didn't. All of it went through a release of the Rust crate.
- 300,000 random questions, each asked again with one thing changed. The map was turned, mirrored and shifted. Zones and buildings were cut up and shuffled, and rules repeated. An overlay was added, another height was asked for, and a box that could pass was made a standing building. Each answer changed only as it should, and the crate's `borrowed::check` agreed with `check`.
- The wording of those answers, 850,000 lines. Each length and area was read back, and was the report's own.
- 100,000 plans that were built to fit a roofed box exactly. Each passed, and tightening any one of nine rules by one unit gave just that violation, and the right tallest height.
- A plan's life in a service: replacing it 100,000 times while six threads checked, using it after its thread had ended, 60,000 short threads, 2,000 at once, and 100,000 plans at once. No answer was wrong. Repeated compiles, whether accepted or refused, didn't grow memory.
- Calls with too little stack or under a memory limit. Each gave the whole answer or an error, and the plan still worked. A thread of 32 KiB is enough, and one of 24 KiB gets `TooDeep`.
- The ticket's promise on speed, against a release of 5bf113c. A check that breaks no setback is no slower: under 1 µs on the Lindelaan, and about 1 ms with 100,000 zones.
- Large inputs together: shuffled and irregular zones, long names that are alike, 1,000,000 buildings off the plot (0.05 s), and many caps with many buildings. Only README.md's slow cases were slow. For example, 20 caps with 10,000 buildings take 17 s, and a diagonal band of 100,000 east-west strips takes 10 s to compile.

### For the owner to decide
The five above still stand. These too follow the tickets or NOTES.md, so they aren't bugs. They use the plot, house and zones of TICKET.md's cases, and the shed is (0, 2400, 400, 2800), flat and 250 tall, unless they say otherwise.

1. **A building in the wrong coordinates gives a wrong "It fits."** Give Erf a cap of 30 m², and an old shed on (500, 2500, 1000, 3000). The new shed is refused, at 41 m². If the old one is passed in meters, as (5, 25, 10, 30), or with x and y swapped, the new one fits, with no warning. You've settled that a building off the plot is ignored. Does the map service check its buildings?
2. **A corner plot has only one front.** Zone the whole plot with a front setback of 300, and leave out the house. With streets to the south and the west, the shed stands right on the western street. It fits if the service passes the south as `street`, and is refused if it passes the west. README.md doesn't mention corner plots. Should a front setback hold along both streets?
3. **A lean-to's high wall escapes an eaves limit.** Give Erf an eaves limit of 300. The flat shed is refused at 301 tall. At 500 tall, with its ridge at x 0 and a rise of 200, it fits, though that puts a 5 m wall on the neighbor's boundary. Do the plans that limit eaves also have a slope or a setback to stop that?
4. **A new story is told to move off its house.** Give Wonen a left setback of 100, and ask for the house's own footprint, 800 tall. The answer is "Moved 1.00 m away from the left boundary, the tallest is 5.00 m." That's (100, 500, 800, 1500), which only a new house could stand on. Should a box that covers no new ground get a suggestion?
5. **A suggestion can be one that nobody could build.** Ask the small caller for `"Lindelaan 1" 300 50 600 350 240 x 450 99`. It ends "the tallest is 1.00 m, with eaves at 0.01 m." Should there be a least useful wall?
6. **The small caller seems to blame the roof when no roof would do.** Give Erf a cap of 10 m², and the shed a roof. After the cap's violation, it says "No height is allowed on this footprint with this roof." That's true, but a resident may try other roofs in vain. Should the last three words be left out when the footprint is at fault?
