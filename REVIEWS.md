# Reviews

## 2027-01-08, at 1e1e12b
Three bugs, worst first. None is in `--csv`.

### 1. Beside a sharp tip, a long border is lost, or a good table is refused
Lots 1 and 2 stand on lot 3, whose top side is drawn 0.001 short of them. Lot 2 has a sharp tip at (0 0), as where a curve leaves a straight line.

    id,kind,owner,address,outline
    1,lot,Ann,1 Elm,"POLYGON ((-20 0, 0 0, 2 0.01, 30 30, -20 30, -20 0))"
    2,lot,Bob,2 Elm,"POLYGON ((0 0, 30 0, 30 30, 2 0.01, 0 0))"
    3,lot,Cy,3 Elm,"POLYGON ((-20 -20, 30 -20, 30 -0.001, -20 -0.001, -20 -20))"

Run `lotmap build tip.csv -o tip.map`, and then `lotmap notices tip.map 3`.

**Right answer:** lots 1 and 2 share a border, and Ann and Bob get notices. README.md says that outlines within 0.01 count as touching, and lots 2 and 3 are 0.001 apart for 30 units. Only the first 2 of those are along a tip that's thinner than the snap distance. The line in NOTES.md about slivers doesn't cover this, since the survey is off by just a tenth of that distance.

**What it did:** it lists lot 1 alone, and Bob gets no notice. The one warning is "lot 3 also borders land that isn't on the map", which lot 3 gets anyway for its outer edge. Lot 2's list leaves lot 3 off too, and `notices tip.map 3 --along 2` is refused with "the fence can't run along lot 2".

**The refusal:** change each `-0.001` to `0.001`, and each `2 0.01` to `2 0.011`. The overlap is 0.001, so the table should build, and give the same two neighbors. It exits 1 with "lot 2 and lot 3 overlap".

Both tables give the right list with `--snap 0.005`, and with `--snap 0.02`. I also drew 3,000 such tables with a quarter circle between lots 1 and 2 (radius 10 to 100, in 16 to 180 pieces, at any slant, and off by up to 0.002). Of those, 25 lost the border and 68 were refused.

### 2. A Turkish name in capitals gets a second notice

    id,kind,owner,address,outline
    1,lot,Ayşe Yılmaz,1 Elm,"POLYGON ((0 0, 10 0, 10 10, 0 10, 0 0))"
    2,lot,Bob,2 Elm,"POLYGON ((10 0, 20 0, 20 10, 10 10, 10 0))"
    3,lot,AYŞE YILMAZ,1 Elm,"POLYGON ((20 0, 30 0, 30 10, 20 10, 20 0))"

Build it, and run `notices` for lot 2.

**Right answer:** one notice, for lots 1 and 3. NOTES.md says that owners are compared apart from case, and I is the capital of ı. "Groß" and "GROSS" do get one.

**What it did:** two notices, with a lot each. Nobody misses a letter.

### 3. An id with a direction mark is spelled two ways in one list
In the table of bug 2, put U+200E after the id `1`, as pasting can. Build it, and run `notices` for lot 2.

**Right answer:** the mark is printed as U+FFFD wherever the id is, as NOTES.md says.

**What it did:** the notice has U+FFFD, but "Affected lots" drops the mark, and shows a plain `lot 1`. U+200F and U+061C do the same. This is only cosmetic.

### For the owner to decide
I saw each of these. They look deliberate, but could hurt a user.

- **Should a thin tip go without a word?** With `--snap 0.5`, a lot whose arm is 0.4 wide and runs 30 units along mine is left off my list, with no warning. The lot beyond the arm "shares a border" in its place.
- **Should `--whole-lane` warn where it stops at another lane?** If a street is drawn as two rows, split down its middle, it leaves off the lot opposite, with no warning. `--across` reaches that lot.
- **Should `--across` warn of a near miss?** `--across 9.97` over a lane 10 wide leaves off the lot opposite, with no warning.
- **Should `notices upton.map 6 --along 7 9` be refused?** A clerk may mean two sides, but 9 is taken as one of the application's lots, so Elsa Marsh gets no letter. With `--csv`, only the `fence_on` column shows it.
- **Should more addresses be warned of?** Two lots of "Unknown" at "n/a" share a notice with no warning. A notice for one lot with a blank address has none either, and a mail merge can't post it.
- **Should names that look the same be one owner?** A pasted U+200B or U+FEFF makes a second owner, and so does O’Neil beside O'Neil.
- **Should `--csv` guard its fields?** The owner `=1+1` is written as it is, and the one id `5, 6` reads like two. NOTES.md has both.

### Tried, with nothing else found
- 29,760 lists on about 3,000 random villages of triangles, against a separate model. They had holes, parts, lanes, gaps, slants and coordinates near the limit, with several lots, named sides and every rule. I compared the lots, their reasons, the order of those on a border, the warnings of unmapped land and the rows of `--csv`. I didn't compare the order of corner and lane lots, or of separate groups.
- Curves that each neighbor draws with different points. Thin wedges and narrow fans also gave false gaps and overlaps, which I didn't tell apart from bug 1.
- Tables that are empty, doubled or not UTF-8, or have a byte order mark, CRLF or blank rows. Odd names, and the largest distances.
- A map cut at every byte, changed at every byte, doubled, or replaced while it's read. Pipes, a full output device, and saving over the table through a link.
- A million lots, 50,000 nested lots, and 5,000 lots at one corner. The slowest list took 12 s, for `--across` from a frontage of 40,000 points.

## 2027-01-08, a second review, at 992683c
Three more bugs, worst first. The code hasn't changed, so the three above still stand. Each table here is exact: it has no survey error, and no thin tip or neck.

### 4. With a rougher snap, a rounded street corner hides the lot opposite
Lot 1's corner is rounded, with a radius of 2.5, in eight pieces. Lots 2 and 3 face it over Elm, which is 10 wide. Lot 4 just surrounds them all.

    id,kind,owner,address,outline
    Elm,lane,,,"POLYGON ((-20 -30, 0 -30, 0 -2.5, 0.05 -2.01, 0.19 -1.54, 0.42 -1.11, 0.73 -0.73, 1.11 -0.42, 1.54 -0.19, 2.01 -0.05, 2.5 0, 90 0, 90 10, -20 10, -20 -30))"
    1,lot,Ann,1 Elm,"POLYGON ((0 -30, 0 -2.5, 0.05 -2.01, 0.19 -1.54, 0.42 -1.11, 0.73 -0.73, 1.11 -0.42, 1.54 -0.19, 2.01 -0.05, 2.5 0, 60 0, 60 -30, 0 -30))"
    2,lot,Bob,2 Elm,"POLYGON ((0 10, 20 10, 20 40, 0 40, 0 10))"
    3,lot,Cy,3 Elm,"POLYGON ((20 10, 60 10, 60 40, 20 40, 20 10))"
    4,lot,Di,4 Elm,"POLYGON ((-30 -40, 99 -40, 99 50, -30 50, -30 -40), (-20 -30, 60 -30, 60 0, 90 0, 90 10, 60 10, 60 40, 0 40, 0 10, -20 10, -20 -30))"

Run `lotmap build round.csv -o round.map --snap 0.5`, and then `lotmap notices round.map 1 --across 10`.

**Right answer:** lots 2, 3 and 4. Lot 2 is straight opposite lot 1, exactly 10 away, for 17.5 units. README.md says "Give the lane's width to get the lots opposite", and NOTES.md says that `--across` allows for snapping.

**What it did:** it lists lots 3 and 4, with no warning at all, and Bob gets no notice. Lot 2's list leaves Ann off too. `--across 10.5` still misses Bob. With `--snap 0.4`, or the default, the list is right.

I also drew 300 towns with rounded blocks (radius 1 to 6, in 4, 8 or 16 pieces, at any slant), and asked for the eight lots of the middle block. A lot opposite was missed with no warning in 12 towns at `--snap 0.5`, in 7 at 0.25, and in none at 0.1 or the default.

### 5. A border that's drawn with many points is lost
Lots 1 and 2 share a straight border that's 4 long. Lot 1 has a point every 0.5 along it.

    id,kind,owner,address,outline
    1,lot,Ann,1 Elm,"POLYGON ((0 0, 20 0, 20 16, 20 16.5, 20 17, 20 17.5, 20 18, 20 18.5, 20 19, 20 19.5, 20 20, 0 20, 0 0))"
    2,lot,Bob,2 Elm,"POLYGON ((20 16, 40 16, 40 40, 20 40, 20 16))"
    3,lot,Cy,3 Elm,"POLYGON ((20 0, 40 0, 40 16, 20 16, 20 0))"
    4,lot,Di,4 Elm,"POLYGON ((0 20, 20 20, 20 40, 0 40, 0 20))"

Build it with `--snap 0.5`, and run `notices` for lot 1.

**Right answer:** lots 2, 3 and 4 share a border, as they do if the seven middle points are left out. The border is eight times the snap distance. NOTES.md lets a point move ten times that distance, but it and README.md say only that a border along a thin tip or neck can go.

**What it did:** it lists lots 3 and 4, and Bob gets no notice. The one warning is for lot 1's outer edge, which it gets anyway. `--along 2` is refused. With `--corners`, lot 3's list has lot 4 "at a corner", though they're 4 apart.

### 6. At a crossroads, `--whole-lane` isn't clockwise
Lot 1 is on the southwest corner. The other lots are named for their directions from the crossroads.

    id,kind,owner,address,outline
    Main,lane,,,"POLYGON ((-60 0, 100 0, 100 10, -60 10, -60 0))"
    Side,lane,,,"MULTIPOLYGON (((0 -30, 10 -30, 10 0, 0 0, 0 -30)), ((0 10, 10 10, 10 70, 0 70, 0 10)))"
    1,lot,Ann,1 Main,"POLYGON ((-30 -30, 0 -30, 0 0, -30 0, -30 -30))"
    NW,lot,Bob,2 Main,"POLYGON ((-60 10, -30 10, -30 40, -60 40, -60 10))"
    N,lot,Cy,4 Main,"POLYGON ((-30 10, 0 10, 0 40, -30 40, -30 10))"
    NE,lot,Di,6 Main,"POLYGON ((10 10, 40 10, 40 40, 10 40, 10 10))"
    ENE,lot,Ed,8 Main,"POLYGON ((40 10, 70 10, 70 40, 40 40, 40 10))"
    E,lot,Flo,3 Main,"POLYGON ((10 -30, 40 -30, 40 0, 10 0, 10 -30))"

Build it, and run `notices` for lot 1 with `--whole-lane`.

**Right answer:** NW, N, NE, ENE, E. SPEC.md asks for clockwise order, and README.md says that it goes by direction from the fence's lot. `--across 100` gives that order, and so does `--whole-lane --along Main`. Here the nearest-piece rule in NOTES.md doesn't decide, since all but NW are equally near both of lot 1's frontages.

**What it did:** NW, ENE, N, NE, E, which isn't clockwise from any start. With Side's row first, it's N, NE, E, NW, ENE. Nobody misses a letter.

### For the owner to decide
I saw each of these. They look deliberate, but could hurt a user.

- **Should "also owns" be warned of when it rests on a name alone?** If the fence's lot and one neighbor both have "John Smith" and no address, the notice says "(also owns lot 1)", with no warning. They may be two people, and a clerk could skip that letter.
- **Should direction marks be dropped from a letter?** A Hebrew name that ends in U+200F, or an address pasted between U+202A and U+202C, goes into `--csv` with a visible U+FFFD for each, and no warning.
- **Should a finely drawn curve be refused?** Of those 300 exact towns, 14 were refused as "too coarse" at `--snap 0.1`, and 28 at 0.5. A village with rough sides and fine curves may have no snap distance that works.

### Tried, with nothing else found
- The order of corner lots, lane lots, holes and separate groups, which the first review left out. I compared 18,981 lists on 1,600 random villages with a separate model of NOTES.md, with several lots, named sides and every rule. Where NOTES.md leaves a tie open, the model took any answer, so it couldn't see bug 6.
- 16,000 tables of random boxes and triangles. Each was refused exactly if two lots overlap, and the message named such a pair.
- 3,000 fields cut by random lines, each at four snap distances from 0.01 to 1. No gap opened. Of 13 lost borders over ten snap distances long, the 8 that I checked were along thin tips. One good table was refused as an overlap at `--snap 1`, and I didn't find out whether that's bug 1.
- Bug 1's quarter circles, with no error but rounding to 0.001. Of 1,500 where lot 3 has no point at the tip, 7 were refused. Of 1,500 where it has one, none was.
- Repeated columns, short and long rows, stray quotes, CR line ends, spikes and keyhole outlines. Repeated and misspelled options, an id that begins with a dash, saving over the table through standard input, and three builds of one map at once.
- 80,000 lots on a single lane that has 10,000 holes and a million points. `build` took 5 s, and `--whole-lane` took 0.6 s for one lot and 13 s for 40.
