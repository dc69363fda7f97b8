import random
import ./mesh { Mesh }
import ./report
import ./snap/crowding { TooCoarse }
import ./sketches { Sketch, arc, between, borders, has_gap, toward, with_more_points }
import ./streets { Street, rough_street }
import ./tables { Line, Row, polygon, village_of }
import ./village { Village }

fn draw_rings(rings: [Str], snap_distance: Distance) -> Drawing {
  draw(rings.map(ring => outline.parse("POLYGON (({ring}))")), snap_distance)
}

// Whether a stroke has the first parcel on one side and the second on the other.
fn is_shared(stroke: Stroke, strokes: [Stroke]) -> Bool {
  stroke.parcel == 0
    and strokes.has(Stroke { ..stroke, parcel: 1, is_on_right: not stroke.is_on_right })
}

fn shared_strokes(rings: [Str], snap_distance: Distance) -> Int {
  strokes = draw_rings(rings, snap_distance).strokes
  strokes.count(stroke => is_shared(stroke, strokes))
}

test "a side is split where another lot's corners are on it" {
  expect shared_strokes(["0 0, 9 0, 0 9, 0 0", "3 0, 6 0, 4 -2, 3 0"], 0) == 1
}

test "a corner that rounding left to either side of a slanted side is put on it" {
  rings = ["0 0, 3 1, 0 1, 0 0", each("0 0, 1 0.333, 1 0, 0 0", "0 0, 2 0.667, 2 0, 0 0")]
  expect shared_strokes(rings, 0) == 0
  expect shared_strokes(rings, 0.001) == 1
}

test "corners merge up to the snap distance, and no further" {
  rings = ["0 0, 0 5, -5 0, 0 0", "0.01 0, 0.01 5, 5 0, 0.01 0"]
  expect shared_strokes(rings, 0.009) == 0
  expect shared_strokes(rings, 0.01) == 1 and draw_rings(rings, 0.01).strokes.size == 6
}

test "a repeated point adds no stroke" {
  expect draw_rings(["0 0, 0 5, 0 5, 5 0, 0 0, 0 0"], 0).strokes.size == 3
}

test "a finely drawn side isn't shrunk to a point" {
  ring = List.filled_by(30, x => "{x} 0, ").join("") + "0 30, 0 0"
  expect draw_rings([ring], 1) fails TooCoarse { .. }
}

test "a run of close points may reach ten times the snap distance, and no further" {
  run = List.filled_by(11, x => "{x} 0, ").join("")
  expect draw_rings(["{run}30 30, 0 30, 0 0"], 1) succeeds
  expect draw_rings(["{run}10.001 0, 30 30, 0 30, 0 0"], 1) fails TooCoarse { .. }
}

test "a corner at the edge of the snap distance doesn't pull a shared side apart" {
  // The second lot's corner at (5 0.01) is within the snap distance of its own south side, but not
  // of the first lot's north side, which is 0.001 further off.
  rings = ["-1 -0.001, 11 -0.001, 5 -5, -1 -0.001", "0 0, 10 0, 10 5, 5 0.01, 0 5, 0 0"]

  expect shared_strokes(rings, 0.01) == 2
}

test "copies of a side that are over half the snap distance apart stay together at such a corner" {
  rings = ["-1 -0.007, 11 -0.007, 5 -5, -1 -0.007", "0 0, 10 0, 10 5, 5 0.01, 0 5, 0 0"]
  expect shared_strokes(rings, 0.01) == 2
}

// The first lot's side is drawn to either hand of the second's, and perhaps askew.
test "copies of a side that are within the snap distance are shared, wherever a corner is" {
  (west, east) = (F64(each(-10..=10)) / 1000.0, F64(each(-10..=10)) / 1000.0)
  for notch in 1..=20 {
    first = "-1 {west}, 11 {east}, 5 -5, -1 {west}"
    second = "0 0, 10 0, 10 5, 5 {F64(notch) / 1000.0}, 0 5, 0 0"
    Drawing { points, strokes, .. } = draw_rings([first, second], 0.01)
    shared = strokes.filter(stroke => is_shared(stroke, strokes))
    expect shared.sum(stroke => points[stroke.high].x - points[stroke.low].x) == 10_000
  }
}

test "a third corner doesn't pull apart a shared side that's only a few snap distances long" {
  rings = ["-2 -0.5, 10 -0.5, 4 -50, -2 -0.5", "0 0, 8 0, 20 50, 4 1, -12 50, 0 0"]
  expect shared_strokes(rings, 1) == 2
}

// Lots a and b share a straight border, and b's copy of it is off by up to 0.8 snap distances at
// each end. Both taper to a tip where a curve leaves the border, at the same end or at opposite
// ones. Lots c and d are beyond those curves.
test "a border is kept beyond the tips at its ends, with no gap or overlap" {
  var rng = random.new(each(0..300))
  length = between(edit rng, 100.0, 5000.0)
  (near, far) = (between(edit rng, -0.8, 0.8), between(edit rng, -0.8, 0.8))
  upper = arc(length, 8 + rng.below(120))
  lower = if rng.below(3) == 0 { upper } else { arc(length, 8 + rng.below(120)) }
  (tip, way) = if rng.below(2) == 0 { (0.0, 1.0) } else { (length, -1.0) }
  curve = lower.map(((x, y)) => (tip + way * x, near - y))
  behind = tip - way * 100.0
  sketch = Sketch {
    outlines: [
      ('a', upper + [(length, 0.0)]),
      ('b', curve + [(tip + way * length, far)]),
      ('c', upper + [(-100.0, length), (-100.0, 0.0)]),
      ('d', curve + [(behind, near - length), (behind, near)]),
    ],
  }

  village = sketch.village(edit rng, each(0.01, 0.5))
  expect borders(village, "a", "b") and borders(village, "a", "c") and borders(village, "b", "d")
  expect not has_gap(village)
}

// Each wedge has a point or two of its own along each side, where it may still be thin.
test "each of a fan of thin wedges borders the next, with no gap or overlap" {
  var rng = random.new(each(0..200)), outlines = List<(Char, Line)>(), angle = 0.0
  for id in "abcdef".chars {
    next = angle + between(edit rng, 0.01, 0.15)
    (out, back) = (between(edit rng, 3.0, 200.0), between(edit rng, 3.0, 200.0))
    corners = [(0.0, 0.0), (out, angle), (600.0, angle), (600.0, next), (back, next)]
    outlines.push(
      (
        id,
        corners.map(((radius, turn)) => {
          (radius * turn.cos(), radius * turn.sin() + between(edit rng, -0.2, 0.2))
        }),
      )
    )

    angle = next
  }

  village = Sketch { outlines }.village(edit rng, 0.1)
  for at in 1..outlines.size {
    expect borders(village, "{outlines[at - 1].0}", "{outlines[at].0}")
  }

  expect not has_gap(village)
}

// Lots a and b share a border that's a little over four snap distances long. At its ends are lots
// c, which is beside b, and d, which is beside a. Their sides leave it at up to 35° from square.
fn short_border(edit rng: random.Rng, border: Line) -> Sketch {
  (end, _) = border[border.size - 1]
  (north, south) = (end + between(edit rng, -28.0, 28.0), between(edit rng, -28.0, 28.0))
  Sketch {
    outlines: [
      ('a', border + [(north, 40.0), (-40.0, 40.0), (-40.0, 0.0)]),
      ('b', border + [(40.0, 0.0), (40.0, -40.0), (south, -40.0)]),
      ('c', [(0.0, 0.0), (south, -40.0), (-40.0, -40.0), (-40.0, 0.0)]),
      ('d', [(end, 0.0), (north, 40.0), (40.0, 40.0), (40.0, 0.0)]),
    ],
  }
}

test "a short border is kept, and keeps its ends apart, however it wiggles" {
  var rng = random.new(each(0..400))
  (length, pieces) = (between(edit rng, 4.1, 9.0), 1 + rng.below(30))
  (height, is_saw) = (between(edit rng, 0.0, 0.9), rng.below(2) == 0)
  border = List.filled_by(pieces + 1, at => {
    share = if is_saw { F64(at % 2) } else { between(edit rng, -1.0, 1.0) }
    (length * F64(at) / F64(pieces), if 0 < at < pieces { height * share } else { 0.0 })
  })

  village = short_border(edit rng, border).village(edit rng, each(0.01, 0.5))
  expect borders(village, "a", "b") and not has_gap(village)
  expect not walks(village)[2].any(line => line.ends_with("lot d"))
}

// Four lots meet at a point, where two lines cross at 50° or more.
fn crossing(edit rng: random.Rng) -> Sketch {
  angle = between(edit rng, 50.0, 90.0).to_radians()
  (x, y) = (40.0 * angle.cos(), 40.0 * angle.sin())
  arms = [(40.0, 0.0), (x, y), (-40.0, 0.0), (-x, -y), (40.0, 0.0)]
  Sketch {
    outlines: List.filled_by(4, at => (Char("abcd"[at]), [(0.0, 0.0), arms[at], arms[at + 1]])),
  }
}

fn walks(village: Village) -> List<List<Text>> {
  List.filled_by(village.parcels.size, parcel => report.walk(village, u32(parcel)))
}

test "more points along straight sides change no border and no corner" {
  var rng = random.new(each(0..200))
  straight: Line = [(0.0, 0.0), (between(edit rng, 4.1, 5.0), 0.0)]
  plain = if each(true, false) { short_border(edit rng, straight) } else { crossing(edit rng) }
  fine = Sketch {
    outlines: plain.outlines.map(
      ((id, line)) => (id, with_more_points(edit rng, line + line[..1]))
    ),
  }

  village = fine.village(edit rng, each(0.01, 0.5))
  expect walks(village) == walks(plain.village(edit rng, 0.01))
}

const origin = (0.0, 0.0)

// Lots a, b and so on meet at the origin, with these angles in degrees.
fn star(angles: [F64]) -> Sketch {
  var outlines = List<(Char, Line)>(), start = 0.0
  for at, angle in angles {
    rim = [0.0, 0.5, 1.0].map(share => toward(origin, start + share * angle, 150.0))
    outlines.push((Char("abcdefgh"[at]), rim + [origin]))
    start += angle
  }

  Sketch { outlines }
}

// Divides an angle at random, into parts of at least 15°.
fn divide(edit rng: random.Rng, whole: F64, count: Size) -> List<F64> {
  weights = List.filled_by(count, _ => between(edit rng, 0.01, 1.0))
  weights.map(weight => 15.0 + (whole - 15.0 * F64(count)) * weight / weights.sum())
}

// A rough survey has to build, and give the borders and the corners of an exact one, in order.
fn expect_same_when_rough(edit rng: random.Rng, plain: Sketch, corners: [(F64, F64)]) {
  snap_distance: Distance = if rng.below(3) == 0 { 0.01 } else { 0.5 }
  village = plain.roughened(edit rng, corners, snap_distance).village(edit rng, snap_distance)
  expect walks(village) == walks(plain.village(edit rng, 0.01))
}

test "lots meet at one point at a rough crossing, even if some of them are unmapped" {
  var rng = random.new(each(0..300)), plain = star([90.0, 90.0, 90.0, 90.0])
  mapped = each("abcd", "abc", "ac")
  plain.outlines.retain(((id, _)) => mapped.contains("{id}"))
  expect_same_when_rough(edit rng, plain, [origin])
}

test "any number of lots meet at one rough corner, however sharp they are" {
  var rng = random.new(each(0..500))
  count = 3 + rng.below(6)
  plain = star(divide(edit rng, 360.0, count))
  expect_same_when_rough(edit rng, plain, [origin])
}

test "rough corners meet at one point on a side that has no point there" {
  var rng = random.new(each(0..300))
  count = 2 + rng.below(4)
  var plain = star([180.0] + divide(edit rng, 180.0, count))
  plain.outlines[0].1.retain(point => point != origin)
  expect_same_when_rough(edit rng, plain, [origin])
}

// Lots a and b share a border from the origin to `end`, and their sides leave it at this many
// degrees. Lots c and d fill the angle at one end, and e and f at the other.
fn between_crossings(end: (F64, F64), angle: F64) -> Sketch {
  (northwest, southwest) =
    (toward(origin, 180.0 - angle, 60.0), toward(origin, 180.0 + angle, 60.0))
  (northeast, southeast) = (toward(end, angle, 60.0), toward(end, -angle, 60.0))
  Sketch {
    outlines: [
      ('a', [origin, end, northeast, (0.0, 90.0), northwest]),
      ('b', [origin, end, southeast, (0.0, -90.0), southwest]),
      ('c', [origin, northwest, (-90.0, 0.0)]),
      ('d', [origin, southwest, (-90.0, 0.0)]),
      ('e', [end, northeast, (90.0, 0.0)]),
      ('f', [end, southeast, (90.0, 0.0)]),
    ],
  }
}

test "a short border between two rough crossings is kept, and so is each crossing" {
  var rng = random.new(each(0..400))
  end = (between(edit rng, 4.01, 4.2), 0.0)
  plain = between_crossings(end, between(edit rng, 30.0, 85.0))
  expect_same_when_rough(edit rng, plain, [origin, end])
}

// With gentler angles, the same table could be a rough survey of lots that only touch.
test "a short, rough border is kept where its lots draw apart with nothing between them" {
  var rng = random.new(each(0..400))
  end = (between(edit rng, 4.01, 4.2), 0.0)
  var plain = between_crossings(end, between(edit rng, 30.0, 85.0))
  plain.outlines.truncate(2)
  expect_same_when_rough(edit rng, plain, [origin, end])
}

test "exact corners that are over the snap distance apart stay so, whatever is between them" {
  var rng = random.new(each(0..100))
  var plain = between_crossings((between(edit rng, 1.2, 3.0), 0.0), 80.0)
  plain.outlines.truncate(each(2, 4, 6))
  fine = Sketch {
    outlines: plain.outlines.map(
      ((id, line)) => (id, with_more_points(edit rng, line + line[..1]))
    ),
  }

  expect walks(fine.village(edit rng, 0.5)) == walks(plain.village(edit rng, 0.5))
}

test "mending a corner doesn't cross a side, or take all of a thin lot" {
  rings: List<Str> = each(
    [
      "0.006 30.068, 2.342 29.866, 2.896 30.121, 3.314 29.583, 3.282 29.177, 12.924 16.116, 0.006 30.068",
      "3.646 29.864, 14.339 30.02, 14.444 29.473, 3.646 29.864",
    ],
    ["9.38 0.449, 9.792 -0.042, 8.876 0.157, 5.134 2.927, 9.38 0.449"],
  )

  expect Mesh(draw_rings(rings, 0.5)) succeeds
}

test "the widest snap distance leaves nothing to mend" {
  expect draw_rings(["0 0, 9 0, 0 9, 0 0"], 9_000_000_000_000_000).strokes.is_empty()
}

// Cuts a convex plot in two, along a line through its middle.
fn halves(plot: [(F64, F64)], angle: F64) -> List<List<(F64, F64)>> {
  heights = plot.map(((x, y)) => x * angle.cos() + y * angle.sin())
  middle = heights.sum() / F64(plot.size)
  var parts = List.filled(2, List<(F64, F64)>())
  for i, (x, y) in plot {
    j = (i + 1) % plot.size
    parts[Int(heights[i] > middle)].push((x, y))
    if (heights[i] > middle) == (heights[j] > middle) { continue }

    share = (middle - heights[i]) / (heights[j] - heights[i])
    for edit part in parts {
      part.push((x + share * (plot[j].0 - x), y + share * (plot[j].1 - y)))
    }
  }

  parts
}

// The field is so small that corners often fall within the snap distance of sides that they aren't
// on.
test "a field that's cut at random and measured with errors has no gaps or overlaps" {
  var rng = random.new(each(0..100))
  (rounds, error) = each((6, 0.004), (7, 0.006))
  var plots: List<List<(F64, F64)>> = [[(0.0, 0.0), (0.0, 20.0), (20.0, 20.0), (20.0, 0.0)]]
  for _ in 0..rounds {
    plots = plots.flat_map(plot => halves(plot, 6.28 * rng.float()))
  }

  rows = List.filled_by(plots.size, id => {
    ring = plots[id].map(((x, y)) => (x + error * rng.float(), y + error * rng.float()))
    Row { id: "{id}", outline: polygon(ring) }
  })

  village = village_of(rows)
  expect village.ring_parcels.count(land => land is none) == 1
}

test "a front that's within the snap distance of a lane borders it from end to end" (seed: Int) {
  Street { village, plots } = rough_street(seed, each(0.01, 0.1, 0.5))
  var lengths = List.filled(plots.size, 0.0)
  village.each_border(u32(plots.size), (side, land) => {
    lot = land else return
    path = village.frontage(side)
    lengths[lot] += geometry.length(path[0], path[path.size - 1]) / F64(geometry.steps_per_unit)
  })

  expect lengths.map(length => length.round()) == plots.map(plot => F64(plot.east - plot.west))
}
