# Neighboring Lots Map

`lotmap` tells a village clerk whom to write to about a proposed fence. It reads the lots' outlines, and stores which borders which as two interleaved strings of parentheses, at four bits for each border. Then it walks clockwise around any lot directly on those bits.

Build it with `stet release -o out/lotmap`, and try it on the example village:

    $ out/lotmap build examples/upton.csv -o upton.map
    12 lots, 1 lane, 10 owners, 32 borders
    parentheses: 136 bits, 4.25 per border
    directories: 544 bits, 17.00 per border

    $ out/lotmap notices upton.map 6 --corners --across 10
    Fence on lot 6, owned by Finn Doyle
    Corners: counted
    Lanes: frontages within 10

    Affected lots, clockwise: 8
      lot 2   is across or along a lane
      lot 3   is across or along a lane
      lot 7   shares a border
      lot 11  touches at a corner
      lot 10  shares a border
      lot 9   shares a border
      lot 8   touches at a corner
      lot 5   shares a border

    Notices: 6
      Ben Okafor, 3 Mill Lane: lot 2
      Cora Lind, 5 Mill Lane: lot 3
      Gita Shah, 6 Mill Lane: lots 7, 11
      Ines Costa, The Old Forge: lot 10
      Elsa Marsh, 2 Mill Lane: lots 9, 5
      Hugo Brandt, Orchard House: lot 8

    $ out/lotmap walk upton.map 11
    Around lot 11:
      border  lot 7
      border  unmapped land
      border  lot 10
      corner  lot 6
    Around a hole in lot 11:
      border  lot 12

`walk` with no id goes around everything, and `info upton.map --parens` prints the strings themselves. The exit code is 1 if a table, a map or an id is refused, and 2 for a wrong option or a file that can't be read or saved.

## The clerk's rule
Lots that share a border are always listed. Options add more:

| Option | Also lists |
|-|-|
| `--corners` | lots that touch only at a corner |
| `--across DISTANCE` | lots whose frontage comes within that distance of the lot's own, on the same lane or on lanes that join it. Give the lane's width to get the lots opposite |
| `--whole-lane` | every lot on a lane that the lot is on, in place of `--across` |

Clockwise goes by direction from the fence's lot. Past a bend, even a gentle one, that can differ from the order along the lane. So can the order of distant lots whose fronts are uneven.

## Warnings
A list ends with a "Check by hand" line wherever a neighbor could miss their letter, and the exit code is still 0. Unmapped land may hide a lot that's drawn a little short, or isn't in the table. The lines come in this order:

- The fence's lot borders unmapped land. Or, with `--corners`, it touches some only at a corner.
- `--across` or `--whole-lane` reaches a lane's border with unmapped land, just as it would a lot's frontage. A lane's end at the edge of the map counts. Each such lane has a line, in the table's order.
- A notice has no address and names several lots, which may belong to different people of one name.

## The table
It's a CSV file in UTF-8, with the columns `id`, `kind` (`lot` or `lane`), `owner`, `address` (the owner's mailing address) and `outline`. An outline is a `POLYGON` or a `MULTIPOLYGON` in well-known text (WKT), and may have holes. Coordinates are in a flat unit such as meters or feet, not in degrees, with x running east and y north.

Neighbors needn't list the same points. Outlines that come within 0.01 of each other count as touching, and `build --snap DISTANCE` changes that for a rougher survey. An overlap that's left is refused, with its place. A gap that's left is unmapped land, and a list whose rule reaches it has a warning. `walk` shows every border with unmapped land.

A table is refused if snapping would leave a lot, a lane or any polygon of a `MULTIPOLYGON` with no area. The message counts a row's parts from 1. Tips and necks that are thinner than the snap distance still go, with no message, and a border along one can go with it.

## Size and speed
src/planar.stet describes the encoding. The directories add about half a bit for each border from a thousand lots up, and are worked out when a map is loaded. Most of a map file is names, addresses, each boundary's lot number, and the shapes of the frontages, which the lane rules need.

| Lots | `build` | `notices` | `walk` around all |
|-|-|-|-|
| 4,900 | 65 ms | 3 ms | 17 ms |
| 1,000,000 | 13 s | 0.3 s | 3 s |

## What's proved
These hold for every map that's built or loaded, from its strings of parentheses up to the list that `notices` is about to print (`find_neighbors` in src/fence.stet). They're about the answers that are given, and don't rule out a crash, an endless walk or a refused map.

- Another lot is listed as sharing a border exactly if the strings have a border between it and the fence's lot. With no option, nothing else is listed.
- Bordering is mutual. If my list says that we share a border, so does yours, whatever the clerk's rule.
- The warning of a border is raised exactly if the strings have a border between the lot and unmapped land, on any of its parts or holes.
- The warning of a corner is raised exactly if corners count, there's no such border, and unmapped land is found at a corner. No lane is warned of without a lane rule. Finding unmapped land at a corner or over a lane is only tested.
- A notice is warned of exactly if it has no address and names several lots.
- No lot is listed twice, and the fence's own lot never is. Each owner has one notice, which names all of their listed lots and nobody else's.
- A lot that's found at a corner is listed if corners count, and is never listed for that corner if they don't. A lot that's found over one of the fence lot's lanes is listed. Nothing else is added. Finding those lots is only tested.
- On the bits, rank and select match counting, and a parenthesis's partner is the one that balances it. The opposite of a side's opposite is that side, and a walk around a boundary passes each of its sides once, and no other's.

## What's only tested
- That the strings and their lot numbers match the outlines: reading tables, snapping, refusing overlaps, encoding, saving and loading. Random villages are compared with plain versions that pace out a grid, and the bits with plain links. Snapping is also tried on random streets and fields that have survey errors.
- Which lots touch at a corner, which a lane rule reaches, and that those two are mutual, against plain versions on the same grids. That a lane's width reaches the lots opposite is tried on those streets.
- Which corners and lanes are warned of, against those plain versions with the unmapped cells taken for a lot. Also the order of the warnings, and that they leave the list's order alone.
- That a table is refused exactly if a part would vanish, on random strips, specks and frames.
- The clockwise order. For a lane's lots, that's on random curved lanes, against a plain version of the rule in NOTES.md. Holes and equal bearings have examples of their own.
- Telling owners apart, passing the options on, and printing the list.
- That good maps are accepted, and that walks end without a crash, even in a forged map.
- The size, which is measured on large maps.
- That a crash during `build` leaves the old map or the new one.

A map file's checksum and structure are checked each time it's loaded. A map in an older format is refused, and has to be built again.
