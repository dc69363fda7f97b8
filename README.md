# Neighboring Lots Map

When someone asks to build a taller fence than usual, the village clerk has to write to the neighbors. `lotmap` works out who they are. You give it a table of the village's lots and their outlines, and it makes a map. Then, for any fence, it lists the affected lots in clockwise order, and gives one notice for each owner.

The first sections are for the clerk. The last ones say [what's proved](#whats-proved), [what's only tested](#whats-only-tested) and [where the code is](#for-the-next-programmer).

## From a table to the notices
These commands run as shown from the project's top folder. First build the program, which you only have to do once:

    stet release -o out/lotmap

Next make a map from the village's table. This one is the example village. Do this again whenever the table changes.

    $ out/lotmap build examples/upton.csv -o upton.map
    12 lots, 1 lane, 10 owners, 32 borders
    parentheses: 136 bits, 4.25 per border
    directories: 544 bits, 17.00 per border

Check that the counts on the first line are what you expect. The other two lines only give the map's size.

Then ask for the notices. Here the fence is on lot 6. This village's rule also counts the lots that touch at a corner, and those across the lane, which is 10 wide.

    $ out/lotmap notices upton.map 6 --corners --across 10
    Fence on lot 6, owned by Finn Doyle
    Corners: counted
    Lanes: frontages within 10

    Affected lots, clockwise: 8
      lot 2   is across or along a lane
      lot 3   is across or along a lane
      lot 7   shares a border
      lot 11  touches at a corner
      lot 10  shares a border
      lot 9   shares a border
      lot 8   touches at a corner
      lot 5   shares a border

    Notices: 6
      Ben Okafor, 3 Mill Lane: lot 2
      Cora Lind, 5 Mill Lane: lot 3
      Gita Shah, 6 Mill Lane: lots 7, 11
      Ines Costa, The Old Forge: lot 10
      Elsa Marsh, 2 Mill Lane: lots 9, 5
      Hugo Brandt, Orchard House: lot 8

Write one letter for each line under "Notices". If the list ends with a line that begins "Check by hand", read [Warnings](#warnings) before you post them.

## The table
The table is a CSV file in UTF-8. It has a row for each lot and each lane, and begins like this:

    id,kind,owner,address,outline
    Mill Lane,lane,,,"POLYGON ((0 30, 120 30, 120 40, 0 40, 0 30))"
    1,lot,Ada Finch,1 Mill Lane,"POLYGON ((0 40, 30 40, 30 70, 0 70, 0 40))"

| Column | What it holds |
|-|-|
| `id` | This is the name or number that you'll type for the row. No two rows may have the same one. |
| `kind` | This is `lot` or `lane`. A lane gets no notice, even if its row names an owner. |
| `owner` | This is the owner's name. Every lot has to have one. |
| `address` | This is the owner's mailing address, which may be blank. |
| `outline` | This is a `POLYGON` or a `MULTIPOLYGON` in well-known text (WKT), as mapping programs export it. It may have holes. |

**Use a flat unit such as meters or feet, and not degrees,** with x running east and y north. Coordinates are rounded to 0.001, so a table in degrees may be refused as having a ring with no area.

**Give every road a row as a lane.** Roads that are left as gaps between the lots aren't lanes, so no lane rule finds the lots opposite.

**Spell each owner one way.** Lots have the same owner if both the name and the address match, apart from case and extra spaces. So one person at two addresses is two owners, and so are "J.R. Ash" and "J. R. Ash". O’Neil with a curly apostrophe and O'Neil with a straight one are two owners. So are Yılmaz and YILMAZ, since the Turkish ı isn't matched with its capital. Each spelling gets a notice of its own.

Neighbors' outlines needn't list the same points. Outlines that come within 0.01 of each other count as touching. That is the *snap distance*, and `build --snap DISTANCE` changes it for a [rougher survey](#rough-surveys). An overlap that's left is refused, and the message gives its place. A gap that's left is *unmapped land*, and a list whose rule reaches it has a warning.

## The clerk's rule
Lots that share a fenced border are always listed. Your village's rule may add more, and you give it to `notices` as options. **You have to type the rule on each run,** because the map doesn't remember it. With no option, the list leaves out corners and stops at lanes.

| Option | What it adds |
|-|-|
| `--corners` | It lists the lots that meet the fence only at a point, including the lot next door where the fence ends. |
| `--across DISTANCE` | It lists the lots whose frontage comes within that distance of a fenced one, on the same lane or on lanes that join it. Give the lane's width to get the lots opposite. |
| `--whole-lane` | It lists every lot on a lane that the fence runs along. You can't use it together with `--across`. |

A *frontage* is a lot's border with a lane, and the last two options are the *lane rules*. A lane rule may reach a lot on an unfenced side. The lane rules have these limits:

- A fence that merely ends at a lane doesn't cross it.
- `--across` doesn't warn of a lot that's just out of reach. If a lane is 10 wide, `--across 9.9` leaves off the lot opposite and says nothing.
- `--whole-lane` misses the far side of a street that's split down its middle into two lanes. `--across` reaches it.

## Where the fence runs
If an application covers several lots, name them all, as in `notices MAP LOT LOT`. They're treated as one lot, so none of them is listed, and the borders between them aren't fenced. They needn't adjoin or have one owner.

The fence runs along every border, unless you name its sides. `--along ID` names the lot or lane that's beyond a side, and `--along-unmapped` names unmapped land. A side that the lots don't border is refused, and so is one of the lots themselves.

**Each side needs its own `--along`.** In `--along 7 9`, lot 9 is taken as one of the application's lots, and isn't listed. Write `--along 7 --along 9`, and check the "Fence on" lines at the top of the list.

    $ out/lotmap notices upton.map 5 6 --along 8 --along 9 --along 10 --corners
    Fence on lot 5, owned by Elsa Marsh
    Fence on lot 6, owned by Finn Doyle
    Along: lot 8, lot 9, lot 10
    Corners: counted
    Lanes: not crossed

    Affected lots, clockwise: 5
      lot 7   touches at a corner
      lot 11  touches at a corner
      lot 10  shares a border
      lot 9   shares a border
      lot 8   shares a border

    Notices: 4
      Gita Shah, 6 Mill Lane: lots 7, 11
      Ines Costa, The Old Forge: lot 10
      Elsa Marsh, 2 Mill Lane: lot 9 (also owns lot 5)
      Hugo Brandt, Orchard House: lot 8

    Check by hand: the fence touches land that isn't on the map at a corner.

Elsa Marsh owns one of the application's lots, but she still gets a notice for lot 9, since the applicant may be a tenant. It's marked "also owns".

Something that's met on two sides is fenced on both. So you can't fence just one of the borders with a lane that bends around a lot, with a neighbor that wraps around it, or with unmapped land.

## Warnings
A list ends with "Check by hand" lines if the program can see that a neighbor could miss their letter. Most are about unmapped land, which may hide a lot that's drawn a little short, or isn't in the table. The lines come in this order:

- The fence runs along unmapped land. Or, with `--corners`, it touches some only at a corner.
- `--across` or `--whole-lane` reaches a lane's border with unmapped land, just as it would a lot's frontage. A lane's end at the edge of the map counts. Each such lane has a line, in the table's order.
- A notice has no address and names several lots, which may belong to different people of one name.

You have to look out for these yourself, because they get no warning:

- A notice for one lot may have a blank address.
- "n/a" counts as an address, like any other text. So two people of one name, both at "n/a", share a notice.
- "Also owns" may rest on a name alone, if the address is blank. The two lots may belong to different people, so don't skip that letter.

## Mail merge
`--csv` prints the notices as a table, with a row for each, in the same order. It goes with every other option of `notices`.

    $ out/lotmap notices upton.map 6 --csv > letters.csv
    $ cat letters.csv
    owner,address,lots,fence_on,also_owns
    Gita Shah,6 Mill Lane,7,6,
    Ines Costa,The Old Forge,10,6,
    Elsa Marsh,2 Mill Lane,"9, 5",6,

`lots` has the notice's lots. `fence_on` has the application's lots, and `also_owns` those of them that are this owner's, both in the village table's order. If nobody is to be notified, there's just the header. Any "Check by hand" lines go to standard error, so you still see them, and they stay out of the file.

The text is UTF-8 with no byte order mark, and lines end with a line feed. A field is quoted only if it has a comma or a double quote. Names, addresses and ids are spelled as in the notices. So if you open the file in a spreadsheet, import its columns as text, or it may take an id such as 3-4 for a date, or a name that begins with `=` for a formula.

## Finer points

### The order of the list
Clockwise goes by direction from the fence's lot. Past a bend, even a gentle one, that can differ from the order along the lane. So can the order of distant lots whose fronts are uneven. Where the fence's lanes join, as at a crossroads, their lots go in one sweep under either lane rule. If an application's lots are in separate groups, the groups go in the table's order, with all holes last.

Where a crossroads' middle is a lane of its own, the lot on the far corner can have two frontages that are equally near the fence. It may then swap places with a lot further along, under either lane rule. The same lots are listed either way.

### Looking at a map
`walk` shows what a lot or a lane meets, going clockwise around it. It shows every border with unmapped land, so it's the way to find a gap.

    $ out/lotmap walk upton.map 11
    Around lot 11:
      border  lot 7
      border  unmapped land
      border  lot 10
      corner  lot 6
    Around a hole in lot 11:
      border  lot 12

With no id, `walk` goes around everything. `info upton.map` prints the map's size again, and with `--parens` it prints the stored strings too.

A map file's checksum and structure are checked each time it's loaded. A map that's damaged or in an older format is refused, and has to be built again.

### Rough surveys
*Snapping* moves outlines that are within the snap distance of each other until they meet. Where lots' corners are all within that distance of one another, they meet at one point, however many other points are drawn along their sides. Lots that touch only there are listed with `--corners`, and never as sharing a border.

**Choose a snap distance that's at least twice your survey's worst error.** No point at or near a corner may be further than half a snap distance from where it belongs. Beyond that limit, **a letter can be missed**, with no warning. Lots that only touch may also be given a border, or the table may be refused as an overlap.

Two shapes can be in doubt even within the limit, since their sides stay close for a long way. If a lot's corner is sharper than 15°, the same can occasionally happen there. And if the unmapped land between two lots narrows to less than a right angle, it can look like the end of a short border, and they may be listed as sharing one.

Tips and necks that are thinner than the snap distance may go, with no message, and a border along one can go with it. Any other border that's longer than four snap distances is kept, however many points it's drawn with, except where a rough survey's corners crowd.

A snap distance that's too wide gets the table refused, in two ways. Give it a smaller one if you see either:

- Snapping would leave a lot, a lane or any polygon of a `MULTIPOLYGON` with no area. The message counts a row's parts from 1.
- The snap distance is "too coarse", because points that are each within that distance of the next run on for more than ten times that distance.

### Invisible marks
The invisible marks that pasting leaves are dropped from ids, names and addresses. They are U+061C, U+200B, U+200E, U+200F, U+202A to U+202E, U+2066 to U+2069, and U+FEFF. The joiners U+200C and U+200D stay.

### Exit codes
The exit code is 0 for an answer, even one that has warnings. It's 1 if a table, a map, an id or a side is refused, and 2 for a wrong option or a file that can't be read or saved.

## Size and speed
A map stores which borders which as two interleaved strings of parentheses, at four bits for each border, and the program walks around a lot directly on those bits. The directories, which are small indexes into the strings, add about half a bit for each border from a thousand lots up, and are worked out when a map is loaded. Most of a map file is names, addresses, each boundary's lot number, and the shapes of the frontages, which the lane rules need.

| Lots | `build` | `notices` | `walk` around all |
|-|-|-|-|
| 4,900 | 65 ms | 3 ms | 17 ms |
| 1,000,000 | 15 s | 0.3 s | 3 s |

An application of 40,000 of those million lots takes under a second. But `--across` compares each fenced frontage with every other on the lanes that join it. If all of a million lots are on joined lanes, it takes 1.5 s for 100 lots, and 75 s for 10,000. `--whole-lane` does the same for the lots on the fence's lanes, if several of those join.

Every row of `--csv` names all of the application's lots, so 40,000 lots with 40,000 notices make 11 GB. That takes 5 s, and no more memory than the list.

## What's proved
The compiler proves these rules, so they hold for every map, and for the list that `notices` works out from it (`find_neighbors` in src/fence.stet). They share three gaps:

- A "border" here is one that's stored in the map. That `build` finds the right borders in your outlines is only tested.
- Reading the ids and options is only tested. So is printing the list, its warnings and the `--csv` table.
- They don't rule out a crash, an endless walk or a refused map.

A border of the application's lots is *fenced* if you name what's beyond it as a side, or if you name no sides.

These rules say who is listed:
- Another lot is listed as sharing a border exactly if it's beyond a fenced border.
- Bordering is mutual. If my lot's list says that we share a border, so does the list for your fence along my lot, whatever the clerk's rule.
- With `--corners`, every other lot that's found at a corner of the fence is listed. With a lane rule, so is every other lot that's found from a fenced frontage. Finding those lots is only tested.
- Nothing else is listed. No lot is listed twice, and the application's own lots never are.
- A named side is found to be impossible exactly if it's one of the application's lots, or has no border with them. Refusing it is only tested.

These are about the notices:
- Each owner of a listed lot has one notice, which names all of their listed lots and nobody else's. Deciding which rows of the table have the same owner is only tested.
- An owner's "also owns" has exactly those of the application's lots that are theirs. Their order is only tested.

These are about the warnings:
- A border is warned of exactly if there's a fenced border with unmapped land, on any part or hole.
- A corner is warned of exactly if corners count, no border is warned of, and unmapped land is found at a corner of the fence. No lane is warned of without a lane rule. Finding unmapped land at a corner or over a lane is only tested.
- A notice is warned of exactly if it has no address and names several lots.

These are about the bits:
- Counting the ones before a position (rank) and finding the nth one or zero (select) agree with going a bit at a time. A parenthesis's partner is the one that balances it.
- Crossing a border twice leads back to the same side. A walk around one boundary passes each of its sides once, and no others. That it goes clockwise is only tested.

## What's only tested
Tests try examples and random cases, so they could miss a mistake that a proof would find. Several of them compare the program with a *plain version*, which is a slow, simple way to the same answer.

These tests are about making a map:
- The strings and their lot numbers match the outlines. That covers reading tables, snapping, refusing overlaps, encoding, saving and loading. Random villages are compared with plain versions that pace out a grid, and the bits with plain links. Snapping is also tried on random streets and fields that have survey errors.
- A border is kept beyond a thin tip, and when it's short or finely drawn, on random curves, fans and wiggles. More points along straight sides change no border and no corner.
- A rough corner builds, and gives the borders and corners of an exact one, with points off by up to half the snap distance. That's tried on random corners of two to eight lots, at both ends of short borders, and along lanes.
- A table is refused exactly if a part would vanish, on random strips, specks and frames.
- Invisible marks change nothing that's read from a table, on random ids, names and addresses.
- A crash during `build` leaves the old map or the new one.
- Good maps are accepted, and walks end without a crash, even in a forged map.
- The size is measured on large maps.

These are about the list:
- The lots that touch at a corner, and those that a lane rule reaches, are compared with plain versions on the same grids, which also shows that both are mutual. Several lots and named sides are compared with a plain version that starts from the fence.
- A lane's width reaches the lots opposite, on those random streets, and on lots with random rounded corners.
- Fencing another side never takes a lot off the list. Naming every side gives the same list as naming none. Several lots list the same neighbors, for the same reasons, as one lot of their joint shape. All three are tried on random villages under every rule.
- The corners and lanes that are warned of are compared with those plain versions, with the unmapped cells taken for a lot. The warnings come in the right order, and leave the list's order alone.
- The order is clockwise. For a lane's lots, that's tried on random curved lanes, against a plain version of the rule in NOTES.md. Where the fence's lanes join, `--whole-lane` is compared with `--across`. Holes, separate groups and equal bearings have examples of their own.
- The rows of `--csv` are the list's notices, in order, on random villages under every rule. A row reads back as its five fields, on random fields full of commas and quotes.
- Telling owners apart, looking up ids, passing the options on and printing the list each have tests of their own.

Longer random trials found where snapping gives out. With every point off by exactly half the snap distance, a short border beside unmapped land was still lost in about 1 table in 1,000. Beyond that limit, about 1 crossing in 100 went wrong with points off by up to 0.6 snap distances, and 1 in 9 at 0.8.

## For the next programmer
SPEC.md is the owner's brief, and NOTES.md has the rules that must always hold. A change has to pass `stet prove --thorough`, and then `stet test --thorough --scripts`.

| To see how the program | Start in src/ at |
|-|-|
| reads its command line and its files | main.stet |
| reads a table | survey.stet |
| turns a table into a map | mapping.stet, and then `draw` in snap.stet for the steps of snapping |
| encodes the borders as bits | planar.stet |
| holds, saves and walks a map | village.stet, map_file.stet and walks.stet |
| applies the clerk's rule | fence.stet, and lanes.stet for the lane rules |
| words its answers | report.stet and mail_merge.stet |

A module's tests are beside it. Those in src/commands/ run whole commands, and are sorted by subject. The scripts in test/ run the built program.
