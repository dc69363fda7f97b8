import graph
import random

fn parse(text: Str) -> PlanarMap? {
  var strings = Strings {}
  for symbol in text.bytes {
    if symbol is '(' | ')' {
      strings.add_paren(symbol == '(')
    } else {
      strings.add_bracket(symbol == '[')
    }
  }

  PlanarMap.of(strings)
}

// Grows each island a border at a time, in the two ways that keep it planar: a border to a new
// ring, or a border between two rings that meet at a corner.
fn random_links(seed: Int, islands: Int, borders: Int) -> Links {
  var rng = random.new(seed), next = List<u32>(), starts = List<u32>()
  for _ in 0..islands {
    first = next.size
    next.extend([u32(first), u32(first + 1)])
    for _ in 1..borders {
      added = next.size
      side = first + rng.below(added - first)
      var other = side
      for _ in 0..rng.below(5) { other = next[other] ^ 1 }
      next.extend([u32(added), u32(added + 1)])
      next.swap(side, added)
      if other != side { next.swap(other, added + 1) }
    }

    starts.extend([u32(first + rng.below(next.size - first)), u32(first)])
  }

  Links { next, starts }
}

fn expect_walks_like_links(links: Links) {
  encoding = encode(links)
  map = PlanarMap.of(encoding.strings) else panic("an encoding is a map")
  expect map.border_count() == links.next.size / 2
  expect map.string_bits() == 4 * (map.border_count() + map.islands)

  var sides = Map<u32, Side>(), rings = List.filled(links.next.size, 0)
  for ring, first in encoding.first_sides {
    var link = first
    for (side, _) in map.sides(ring) {
      sides[link] = side
      rings[link] = ring
      link = links.next[link]
    }

    expect link == first
    expect map.is_root(ring) == links.starts.chunks(2).any(pair => pair[0] == first)
  }

  expect sides.size == links.next.size
  for link, side in sides {
    expect sides.get(link ^ 1) == map.opposite(side)
    expect sides.get(links.next[link]) == map.next(side)
    expect map.ring_of(side) == rings[link]

    var around = List<Int>(), turned = links.next[link] ^ 1, found = List<Int>()
    while turned != link {
      around.push(rings[turned])
      turned = links.next[turned] ^ 1
    }

    map.each_ring_at_corner(side, map.turn(side), ring => found.push(ring))
    expect if around.size > 2 { found == around[1..around.size - 1] } else { found.is_empty() }
  }
}

test "the bits walk like the links" (seed: Int, borders: u8) {
  expect_walks_like_links(random_links(seed, seed.floor_mod(4), borders % 40))
}

test "a map of many blocks walks like its links" {
  expect_walks_like_links(random_links(1, 2, 10_000))
}

// Whether the outside of the island can be reached from an outline's land without crossing it.
fn faces_inward(map: PlanarMap, outline: Outline) -> Bool {
  reached = graph.reachable([map.ring_of(outline.sides[0].0)], ring => {
    map.sides(ring).filter(pair => not outline.sides.has(pair)).map(pair => map.ring_of(pair.1))
  })

  reached.any(ring => map.is_root(ring))
}

test "outlines have each outer side once, and a hole is one that shuts the outside out" (
  seed: Int,
  borders: u8,
) {
  var rng = random.new(seed)
  strings = encode(random_links(seed, 2, borders % 40)).strings
  map = PlanarMap.of(strings) else panic("an encoding is a map")
  rings = List.filled_by(map.ring_count(), ring => ring).filter(_ => rng.below(3) > 0)
  sides = rings
    .flat_map(ring => map.sides(ring))
    .filter(((_, opposite)) => not rings.has(map.ring_of(opposite)))
    .sorted_by(((side, _)) => side.position())

  outlines = map.outlines(sides)
  expect outlines.flat_map(it => it.sides).sorted_by(((side, _)) => side.position()) == sides
  for outline in outlines { expect outline.is_hole == faces_inward(map, outline) }
}

test "a large map's directories take about half a bit for each border" {
  map = PlanarMap.of(encode(random_links(1, 1, 20_000)).strings) else panic("an encoding is a map")
  expect map.directory_bits() < 20_000 * 6 / 10
}

test "three slices of a pie, worked by hand" {
  // The outside has the sides 0, 2 and 4, and the slices have 1 6 11, 5 8 7 and 3 10 9.
  links = Links { next: [2, 6, 4, 10, 0, 8, 11, 5, 7, 3, 9, 1], starts: [0] }
  expect PlanarMap.of(encode(links).strings)?.symbols() == "((([([[))])]])"
}

test "strings that aren't whole islands are refused" {
  expect parse(each("()", "(()", "[(())]", "(())[]", "(([))((]))", "((][))")) is none
  expect parse("(())(([)])")?.islands == 2

  var strings = encode(random_links(1, 1, 5)).strings
  strings.kinds.push(each(false, true))
  expect PlanarMap.of(strings) is none
}
