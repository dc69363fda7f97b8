# Neighboring Lots Map

`lotmap` tells a village clerk whom to write to about a proposed fence. It reads the lots' outlines, and stores which borders which as two interleaved strings of parentheses, at four bits for each border. Then it walks clockwise around any lot directly on those bits.

Build it with `stet release -o out/lotmap`, and try it on the example village:

    $ out/lotmap build examples/upton.csv -o upton.map
    12 lots, 1 lane, 10 owners, 32 borders
    parentheses: 136 bits, 4.25 per border
    directories: 544 bits, 17.00 per border

    $ out/lotmap notices upton.map 6 --corners --across 10
    Fence on lot 6, owned by Finn Doyle
    Corners: counted
    Lanes: frontages within 10

    Affected lots, clockwise: 8
      lot 2   is across or along a lane
      lot 3   is across or along a lane
      lot 7   shares a border
      lot 11  touches at a corner
      lot 10  shares a border
      lot 9   shares a border
      lot 8   touches at a corner
      lot 5   shares a border

    Notices: 6
      Ben Okafor, 3 Mill Lane: lot 2
      Cora Lind, 5 Mill Lane: lot 3
      Gita Shah, 6 Mill Lane: lots 7, 11
      Ines Costa, The Old Forge: lot 10
      Elsa Marsh, 2 Mill Lane: lots 9, 5
      Hugo Brandt, Orchard House: lot 8

    $ out/lotmap walk upton.map 11
    Around lot 11:
      border  lot 7
      border  unmapped land
      border  lot 10
      corner  lot 6
    Around a hole in lot 11:
      border  lot 12

`walk` with no id goes around everything, and `info upton.map --parens` prints the strings themselves. The exit code is 1 if a table, a map, an id or a side is refused, and 2 for a wrong option or a file that can't be read or saved.

## Where the fence runs
`notices MAP LOT [LOT...]` takes all of an application's lots, and treats them as one. None is listed, and borders between them aren't fenced. They needn't adjoin or have one owner. Separate groups go in the table's order, with all holes last.

The fence runs along every border, unless you name its sides. `--along ID` names a lot or a lane, and may be repeated. `--along-unmapped` names unmapped land. A side that the lots don't border is refused, and so is one of the lots themselves.

    $ out/lotmap notices upton.map 5 6 --along 8 --along 9 --along 10 --corners
    Fence on lot 5, owned by Elsa Marsh
    Fence on lot 6, owned by Finn Doyle
    Along: lot 8, lot 9, lot 10
    Corners: counted
    Lanes: not crossed

    Affected lots, clockwise: 5
      lot 7   touches at a corner
      lot 11  touches at a corner
      lot 10  shares a border
      lot 9   shares a border
      lot 8   shares a border

    Notices: 4
      Gita Shah, 6 Mill Lane: lots 7, 11
      Ines Costa, The Old Forge: lot 10
      Elsa Marsh, 2 Mill Lane: lot 9 (also owns lot 5)
      Hugo Brandt, Orchard House: lot 8

    Check by hand: the fence touches land that isn't on the map at a corner.

There's one limit: something that's met on two sides is fenced on both. You can't fence just one of the borders with a lane that bends around a lot, with a neighbor that wraps around it, or with unmapped land.

## The clerk's rule
Lots that share a fenced border are always listed. Options add more:

| Option | Also lists |
|-|-|
| `--corners` | lots that meet the fence only at a point, including the lot next door where it ends |
| `--across DISTANCE` | lots whose frontage comes within that distance of a fenced one, on the same lane or on lanes that join it. Give the lane's width to get the lots opposite |
| `--whole-lane` | every lot on a lane that the fence runs along, in place of `--across` |

A fence that merely ends at a lane doesn't cross it. A lane rule may reach a lot on an unfenced side.

Clockwise goes by direction from the fence's lot. Past a bend, even a gentle one, that can differ from the order along the lane. So can the order of distant lots whose fronts are uneven. Where the fence's lanes join, as at a crossroads, their lots go in one sweep under either lane rule.

That order has one limit. Where a crossroads' middle is a lane of its own, the lot on the far corner can have two frontages that are equally near the fence. It may then swap places with a lot further along, under either lane rule. The same lots are listed either way.

## Warnings
A list ends with a "Check by hand" line wherever a neighbor could miss their letter, and the exit code is still 0. Unmapped land may hide a lot that's drawn a little short, or isn't in the table. The lines come in this order:

- The fence runs along unmapped land. Or, with `--corners`, it touches some only at a corner.
- `--across` or `--whole-lane` reaches a lane's border with unmapped land, just as it would a lot's frontage. A lane's end at the edge of the map counts. Each such lane has a line, in the table's order.
- A notice has no address and names several lots, which may belong to different people of one name.

## Mail merge
`--csv` prints the notices as a table, with a row for each, in the same order. It goes with every other option of `notices`.

    $ out/lotmap notices upton.map 6 --csv > letters.csv
    $ cat letters.csv
    owner,address,lots,fence_on,also_owns
    Gita Shah,6 Mill Lane,7,6,
    Ines Costa,The Old Forge,10,6,
    Elsa Marsh,2 Mill Lane,"9, 5",6,

`lots` has the notice's lots. `fence_on` has the application's lots, and `also_owns` those of them that are this owner's, both in the village table's order. If nobody is to be notified, there's just the header. Any "Check by hand" lines go to standard error, so you still see them, and they stay out of the file.

The text is UTF-8 with no byte order mark, and lines end with a line feed. A field is quoted only if it has a comma or a double quote. Names, addresses and ids are spelled as in the notices. So if you open the file in a spreadsheet, import its columns as text, or it may take an id such as 3-4 for a date, or a name that begins with `=` for a formula.

## The table
It's a CSV file in UTF-8, with the columns `id`, `kind` (`lot` or `lane`), `owner`, `address` (the owner's mailing address) and `outline`. An outline is a `POLYGON` or a `MULTIPOLYGON` in well-known text (WKT), and may have holes. Coordinates are in a flat unit such as meters or feet, not in degrees, with x running east and y north.

The invisible marks that pasting leaves are dropped from ids, names and addresses: U+061C, U+200B, U+200E, U+200F, U+202A to U+202E, U+2066 to U+2069, and U+FEFF. The joiners U+200C and U+200D stay.

Neighbors needn't list the same points. Outlines that come within 0.01 of each other count as touching, and `build --snap DISTANCE` changes that for a rougher survey. An overlap that's left is refused, with its place. A gap that's left is unmapped land, and a list whose rule reaches it has a warning. `walk` shows every border with unmapped land.

A table is refused if snapping would leave a lot, a lane or any polygon of a `MULTIPOLYGON` with no area. The message counts a row's parts from 1. Tips and necks that are thinner than the snap distance may still go, with no message, and a border along one can go with it. Any other border that's longer than four snap distances is kept, however many points it's drawn with, except where a rough survey's corners crowd. A table is refused as too coarse if points that are each within the snap distance of the next run on for more than ten times that distance. Give it a smaller one.

### Rough corners
Where lots' corners are all within the snap distance of one another, they meet at one point, however many other points are drawn along their sides. Lots that touch only there are listed with `--corners`, and never as sharing a border.

**The limit is half a snap distance.** No point at or near the corner may be further than that from where it belongs, so choose a snap distance that's at least twice your survey's worst error. Beyond that limit, **a letter can be missed**, with no warning. Lots that only touch may also be given a border, or the table may be refused as an overlap. In trials, about 1 crossing in 100 went wrong with points off by up to 0.6 snap distances, and 1 in 9 at 0.8.

Two shapes can be in doubt even within the limit, since their sides stay close for a long way. If a lot's corner is sharper than 15°, the same can occasionally happen there. And if the unmapped land between two lots narrows to less than a right angle, it can look like the end of a short border, and they may be listed as sharing one.

## Size and speed
src/planar.stet describes the encoding. The directories add about half a bit for each border from a thousand lots up, and are worked out when a map is loaded. Most of a map file is names, addresses, each boundary's lot number, and the shapes of the frontages, which the lane rules need.

| Lots | `build` | `notices` | `walk` around all |
|-|-|-|-|
| 4,900 | 65 ms | 3 ms | 17 ms |
| 1,000,000 | 15 s | 0.3 s | 3 s |

An application of 40,000 of those million lots takes under a second. But `--across` compares each fenced frontage with every other on the lanes that join it. If all of a million lots are on joined lanes, it takes 1.5 s for 100 lots, and 75 s for 10,000. `--whole-lane` does the same for the lots on the fence's lanes, if several of those join.

Every row of `--csv` names all of the application's lots, so 40,000 lots with 40,000 notices make 11 GB. That takes 5 s, and no more memory than the list.

## What's proved
These rules hold for every map, and for the list that `notices` works out from it (`find_neighbors` in src/fence.stet). They share three gaps:

- A "border" here is one that's stored in the map. That `build` finds the right borders in your outlines is only tested.
- Reading the ids and options is only tested. So is printing the list, its warnings and the `--csv` table.
- They don't rule out a crash, an endless walk or a refused map.

A border of the application's lots is *fenced* if you name what's beyond it as a side, or if you name no sides.

Who is listed:
- Another lot is listed as sharing a border exactly if it's beyond a fenced border.
- Bordering is mutual. If my lot's list says that we share a border, so does the list for your fence along my lot, whatever the clerk's rule.
- With `--corners`, every other lot that's found at a corner of the fence is listed. With a lane rule, so is every other lot that's found from a fenced frontage. Finding those lots is only tested.
- Nothing else is listed. No lot is listed twice, and the application's own lots never are.
- A named side is found to be impossible exactly if it's one of the application's lots, or has no border with them. Refusing it is only tested.

Notices:
- Each owner of a listed lot has one notice, which names all of their listed lots and nobody else's. Deciding which rows of the table have the same owner is only tested.
- An owner's "also owns" has exactly those of the application's lots that are theirs. Their order is only tested.

Warnings:
- A border is warned of exactly if there's a fenced border with unmapped land, on any part or hole.
- A corner is warned of exactly if corners count, no border is warned of, and unmapped land is found at a corner of the fence. No lane is warned of without a lane rule. Finding unmapped land at a corner or over a lane is only tested.
- A notice is warned of exactly if it has no address and names several lots.

The bits:
- Counting the ones before a position (rank) and finding the nth one or zero (select) agree with going a bit at a time. A parenthesis's partner is the one that balances it.
- Crossing a border twice leads back to the same side. A walk around one boundary passes each of its sides once, and no others. That it goes clockwise is only tested.

## What's only tested
- That the strings and their lot numbers match the outlines: reading tables, snapping, refusing overlaps, encoding, saving and loading. Random villages are compared with plain versions that pace out a grid, and the bits with plain links. Snapping is also tried on random streets and fields that have survey errors.
- That a border is kept beyond a thin tip, and when it's short or finely drawn, on random curves, fans and wiggles. That more points along straight sides change no border and no corner.
- That a rough corner builds, and gives the borders and corners of an exact one, with points off by up to half the snap distance. That's tried on random corners of two to eight lots, at both ends of short borders, and along lanes. With every point at the very limit, longer trials still lost a short border beside unmapped land in about 1 table in 1,000.
- Which lots touch at a corner, which a lane rule reaches, and that those two are mutual, against plain versions on the same grids. That a lane's width reaches the lots opposite is tried on those streets, and on lots with random rounded corners.
- The same for several lots and named sides, against a plain version that starts from the fence.
- That fencing another side never takes a lot off the list, that naming every side gives the same list as naming none, and that several lots list the same neighbors for the same reasons as one lot of their joint shape. All three are tried on random villages under every rule.
- Which corners and lanes are warned of, against those plain versions with the unmapped cells taken for a lot. Also the order of the warnings, and that they leave the list's order alone.
- That a table is refused exactly if a part would vanish, on random strips, specks and frames.
- The clockwise order. For a lane's lots, that's on random curved lanes, against a plain version of the rule in NOTES.md. Where the fence's lanes join, `--whole-lane` is compared with `--across`. Holes, separate groups and equal bearings have examples of their own.
- That invisible marks change nothing that's read from a table, on random ids, names and addresses.
- Telling owners apart, looking up ids, passing the options on, and printing the list.
- That the rows of `--csv` are the list's notices, in order, on random villages under every rule. That a row reads back as its five fields, on random fields full of commas and quotes.
- That good maps are accepted, and that walks end without a crash, even in a forged map.
- The size, which is measured on large maps.
- That a crash during `build` leaves the old map or the new one.

A map file's checksum and structure are checked each time it's loaded. A map in an older format is refused, and has to be built again.
