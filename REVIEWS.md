# Reviews

## 2027-01-08, at 1e1e12b
Three bugs, worst first. None is in `--csv`.

### 1. Beside a sharp tip, a long border is lost, or a good table is refused
Lots 1 and 2 stand on lot 3, whose top side is drawn 0.001 short of them. Lot 2 has a sharp tip at (0 0), as where a curve leaves a straight line.

    id,kind,owner,address,outline
    1,lot,Ann,1 Elm,"POLYGON ((-20 0, 0 0, 2 0.01, 30 30, -20 30, -20 0))"
    2,lot,Bob,2 Elm,"POLYGON ((0 0, 30 0, 30 30, 2 0.01, 0 0))"
    3,lot,Cy,3 Elm,"POLYGON ((-20 -20, 30 -20, 30 -0.001, -20 -0.001, -20 -20))"

Run `lotmap build tip.csv -o tip.map`, and then `lotmap notices tip.map 3`.

**Right answer:** lots 1 and 2 share a border, and Ann and Bob get notices. README.md says that outlines within 0.01 count as touching, and lots 2 and 3 are 0.001 apart for 30 units. Only the first 2 of those are along a tip that's thinner than the snap distance. The line in NOTES.md about slivers doesn't cover this, since the survey is off by just a tenth of that distance.

**What it did:** it lists lot 1 alone, and Bob gets no notice. The one warning is "lot 3 also borders land that isn't on the map", which lot 3 gets anyway for its outer edge. Lot 2's list leaves lot 3 off too, and `notices tip.map 3 --along 2` is refused with "the fence can't run along lot 2".

**The refusal:** change each `-0.001` to `0.001`, and each `2 0.01` to `2 0.011`. The overlap is 0.001, so the table should build, and give the same two neighbors. It exits 1 with "lot 2 and lot 3 overlap".

Both tables give the right list with `--snap 0.005`, and with `--snap 0.02`. I also drew 3,000 such tables with a quarter circle between lots 1 and 2 (radius 10 to 100, in 16 to 180 pieces, at any slant, and off by up to 0.002). Of those, 25 lost the border and 68 were refused.

### 2. A Turkish name in capitals gets a second notice

    id,kind,owner,address,outline
    1,lot,Ayşe Yılmaz,1 Elm,"POLYGON ((0 0, 10 0, 10 10, 0 10, 0 0))"
    2,lot,Bob,2 Elm,"POLYGON ((10 0, 20 0, 20 10, 10 10, 10 0))"
    3,lot,AYŞE YILMAZ,1 Elm,"POLYGON ((20 0, 30 0, 30 10, 20 10, 20 0))"

Build it, and run `notices` for lot 2.

**Right answer:** one notice, for lots 1 and 3. NOTES.md says that owners are compared apart from case, and I is the capital of ı. "Groß" and "GROSS" do get one.

**What it did:** two notices, with a lot each. Nobody misses a letter.

### 3. An id with a direction mark is spelled two ways in one list
In the table of bug 2, put U+200E after the id `1`, as pasting can. Build it, and run `notices` for lot 2.

**Right answer:** the mark is printed as U+FFFD wherever the id is, as NOTES.md says.

**What it did:** the notice has U+FFFD, but "Affected lots" drops the mark, and shows a plain `lot 1`. U+200F and U+061C do the same. This is only cosmetic.

### For the owner to decide
I saw each of these. They look deliberate, but could hurt a user.

- **Should a thin tip go without a word?** With `--snap 0.5`, a lot whose arm is 0.4 wide and runs 30 units along mine is left off my list, with no warning. The lot beyond the arm "shares a border" in its place.
- **Should `--whole-lane` warn where it stops at another lane?** If a street is drawn as two rows, split down its middle, it leaves off the lot opposite, with no warning. `--across` reaches that lot.
- **Should `--across` warn of a near miss?** `--across 9.97` over a lane 10 wide leaves off the lot opposite, with no warning.
- **Should `notices upton.map 6 --along 7 9` be refused?** A clerk may mean two sides, but 9 is taken as one of the application's lots, so Elsa Marsh gets no letter. With `--csv`, only the `fence_on` column shows it.
- **Should more addresses be warned of?** Two lots of "Unknown" at "n/a" share a notice with no warning. A notice for one lot with a blank address has none either, and a mail merge can't post it.
- **Should names that look the same be one owner?** A pasted U+200B or U+FEFF makes a second owner, and so does O’Neil beside O'Neil.
- **Should `--csv` guard its fields?** The owner `=1+1` is written as it is, and the one id `5, 6` reads like two. NOTES.md has both.

### Tried, with nothing else found
- 29,760 lists on about 3,000 random villages of triangles, against a separate model. They had holes, parts, lanes, gaps, slants and coordinates near the limit, with several lots, named sides and every rule. I compared the lots, their reasons, the order of those on a border, the warnings of unmapped land and the rows of `--csv`. I didn't compare the order of corner and lane lots, or of separate groups.
- Curves that each neighbor draws with different points. Thin wedges and narrow fans also gave false gaps and overlaps, which I didn't tell apart from bug 1.
- Tables that are empty, doubled or not UTF-8, or have a byte order mark, CRLF or blank rows. Odd names, and the largest distances.
- A map cut at every byte, changed at every byte, doubled, or replaced while it's read. Pipes, a full output device, and saving over the table through a link.
- A million lots, 50,000 nested lots, and 5,000 lots at one corner. The slowest list took 12 s, for `--across` from a frontage of 40,000 points.
