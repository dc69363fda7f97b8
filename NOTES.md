# Notes

## Open questions
None.

## Rules that must always hold
1. No neighbor is left off the list, and nobody is on it whom the clerk's rule doesn't name.
2. If my lot borders yours, yours borders mine.
3. Neighbors come out in clockwise order.
4. A lot that touches my fence only at a corner is listed only if the clerk's rule says so, and never as sharing a border. That includes lots whose corners are all within the snap distance of one another, whatever other points are drawn along their sides, within the limit that README.md gives.
5. An owner gets one notice, and it names all of their affected lots.
6. Outlines that overlap and map files that are damaged are refused, and never give a wrong list.
7. Who borders whom takes about four bits for each border, plus small directories.
8. If the clerk's rule reaches unmapped land from the fence, the list says so, and otherwise it doesn't. No warning changes who is listed, their order or their notices.
9. Fencing another side never takes a lot off the list, and naming every side lists the same lots, in the same order, as naming none.
10. Several lots list the same neighbors, for the same reasons, as one lot of their joint shape.
11. The rows of `--csv` are the same owners, with the same lots, in the same order, as the notices without it. Each reads back as five fields, with the name and address as the notice spells them, whatever commas or quotes they have.
12. The invisible marks that README.md lists never change a list, a notice or a row.
13. At any snap distance that builds, a shared border longer than four snap distances is kept, however many points it's drawn with, and giving `--across` a lane's width lists the lots opposite. Snapping may change only this much:
    - **Lines.** Points that crowd along a line are dropped, unless that would move it by more than half the snap distance, or cut off a border's end at unmapped land. To make lots meet at one point, their sides near it may be straightened by up to the snap distance, and a rough border of about two snap distances or less may be taken for such a corner.
    - **Thin parts** are one exception to the rule. A part that's thinner than the snap distance may go. A border along such a tip then becomes a corner, and the border beyond the tip stays. The tip itself stays if its sides run straight to a corner where lots meet, and it's thin for no more than 120 snap distances.
    - **Crowded corners** are the other. Where different corners are within a few snap distances of each other, and the survey is off by most of that distance, a border may be lost, and a sliver of gap or overlap is occasionally left. A sliver gets the usual warning or refusal.

## Other rules
Neither SPEC.md nor README.md gives these. "The fence's lot" means all of an application's lots, taken as one.

### Tables and ids
- A coordinate may be up to 1e12 either way.
- Ids are compared exactly, once the table's invisible marks are dropped and its runs of spaces are made single. An id that's typed is taken as it is.
- A lane in several pieces is one `MULTIPOLYGON`, or has an id for each piece.
- A run of close points that may be "too coarse" is measured from its westernmost point.
- If several parts or whole rows would vanish, the refusal names whichever is first in the table.
- Typed ids may come in any order, and a repeat counts once. So a lot that's given twice isn't "several lots".
- If several typed ids are wrong, the lots are checked before the sides. An unknown id is named first, and otherwise whichever is first in the table, with unmapped land last.

### Who a lane rule reaches
- `--across` measures in a straight line, and allows twice the map's snap distance on top, since both frontages may be off the lane's edge, plus 0.002 for rounding. It reaches lots on the fence's own side of the lane too.
- A lane that a lot touches only at a corner isn't that lot's lane.
- A lot that a lane rule reaches is listed without `--corners`, even if it also touches at a corner or borders an unfenced side.

### The order of a walk and a list
- A walk begins at the bordering lot or lane that comes first in the table, whichever sides are fenced. Each part and each hole has its own walk, with the holes last. A hole that touches its lot's outer edge at a point is walked as a bay in that edge, with the lot on the right hand as usual.
- An application's land is in one group as far as borders join it, and a corner doesn't. Groups go in the table's order of their first lots, even a lot that's wholly inside, and then their holes go in the same order. The map doesn't say which part of a lot in several parts has a hole, so such a hole doesn't join that lot's parts to what's in it.
- A lot that the fence meets more than once is listed at its first fenced border, or failing that at its first corner, or else in its lane's place. The lot next door at a fence's end stands in the place of its own border there.
- A lot that a lane rule reaches is placed by the two straight pieces of frontage, its own and a fenced one, that are nearest each other. Of equally near pieces in one frontage, the one that's further clockwise around the lane counts, and a frontage runs on from one of the application's lots to the next.
- Such lots go in the clockwise order of the fence lot's pieces, and at one piece, from left to right by the bearing of their own pieces' middles. In a hole they go clockwise around that hole. Lots at exactly the same bearing go in the table's order, in a hole too.
- That bearing is taken from one unit out in the lane, in front of the middle of the fence lot's piece. For a piece that faces it to within 45°, it's taken from no more than halfway over.
- With `--whole-lane`, if some of the fence's lanes are joined, even by way of other lanes, their lots go in the order that `--across` would give them. A lane that's joined to none of the others places its lots by their frontages on it alone.

### What's printed
- "Also owns" names the owner's lots in the table's order.
- `walk` doesn't name unmapped land at a corner.
- A control character in a name, an address or an id is printed as U+FFFD, with `--csv` too. So is a direction mark that's still in an older map.
- An id that has a comma in it isn't marked off, so the one id "5, 6" reads like two, in a notice and with `--csv`.
