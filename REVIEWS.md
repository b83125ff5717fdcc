# Reviews

## 2027-01-07, at b799ee1
**No bug found.**

### What was tried
All of it went through a release of the Rust crate.
- 2,000,000 random boxes, with whole reports compared against a separate model written for this review. They had all seven rules, roofs, lean-tos and all four streets, on tiny plots with many ties, at national grid coordinates, at the map's edge and across the whole map. All agreed. Each tallest height passed when it was asked for, and so did each of 89,000 suggestions, which failed at 1 cm more.
- 200,000 random plans, each refused just when README.md says. Also an empty plan, odd names, and numbers out of range.
- The small caller, with README.md's examples, the largest numbers and bad arguments.
- Eight threads on one plan, for 1,200,000 checks. The answers were the same, and memory didn't grow.
- 100,000 zones, overlays, rules or copies of one building, each in about 0.1 s or less. The slow cases are no slower than README.md says: 7 s for a cap with 30,000 buildings, and 9 s to compile a column of 100,000 zones.

### For the owner to decide
These follow NOTES.md or README.md, so they aren't bugs, but each could hurt a resident. They use the plot, house and zones of TICKET.md's cases unless they say otherwise, and the boxes are flat and 250 tall.

1. **A shed can be told to move into the house.** Give Erf a right setback of 300, and ask for (800, 800, 1000, 1200). The answer is "Moved 3.00 m away from the right boundary, the tallest is 9.00 m." That's (500, 800, 700, 1200), wholly inside the house, at the house's height limit. With a setback of 100, the shed (700, 800, 1000, 1200) is moved 1 m into the house. Nothing in the report says so. Should a move onto a standing building be left out, or flagged?
2. **A plot that isn't a rectangle can get a wrong "It fits."** If the corner (800, 2800, 1000, 3000) is the neighbor's, and the map service passes the rectangle around the plot, a shed on that corner passes. README.md warns of it, but the library can't tell. Does the map service refuse such plots?
3. **A yard that's given as two zones gets its cap twice.** Zone the whole plot as "Erf" south of y 2000 and "Erf " (with a space) north of it, each with a cap of 30 m², and leave out the house. The 60 m² box (0, 1700, 1000, 2300) fits. As one zone, it's refused. Should names that differ only in spaces or case be refused?
4. **Some boxes that a move would mend get no suggestion.**
   - The ticket's distance can be too short. Overlay Pad is (100, 1500, 1000, 3000), with a left setback of 200. The shed (50, 2400, 450, 2800) breaks only that, by 100. Moved 100, it still breaks the same setback, so it's told nothing. Moved 150, it fits.
   - Two zones that meet at y 2600 each have a left setback of 100. The shed (0, 2400, 400, 2800) has two violations, and so is told nothing, though one move of 100 mends both.
   - With a left setback of 100, the shed (0, 2400, 950, 2800) would leave the plot. The ticket's wording gives it a suggestion, and the program doesn't. That's the open question in NOTES.md.
5. **A suggested move can be far longer than is needed.** Overlay Dijk is (0, 2900, 1000, 3000), with a rear setback of 500. The shed (300, 2610, 700, 2910) is told to move 4.10 m, as the ticket asks. It fits after 0.10 m.
