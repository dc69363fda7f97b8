// Strings a mesh's edges together into borders, and links each border's sides into rings.
//
// A border runs from one corner to the next, however much it bends, where a corner is a point at
// which three or more edges meet. Edge e has two halves: 2e runs from low to high, and 2e + 1 back.
import ./geometry { Point }
import ./mesh { Mesh }
import ./planar { Links }

pub type Borders {
  pub readonly links: Links = Links { next: [], starts: [] },
  mesh: Mesh,
  turns: List<u32>,  // For each half, the next one counterclockwise that leaves the same point.
  first_halves: List<u32> = [],  // For each side, the half that it begins with.
}

pub fn Borders.new(take mesh: Mesh) -> Borders {
  var borders = Borders { turns: find_turns(mesh), mesh }
  var sides = List<u32?>.filled(borders.turns.size, none)
  for half in 0..sides.size {
    if sides[half] is none and borders.leaves_corner(u32(half)) {
      borders.add(u32(half), edit sides)
    }
  }

  // What's left are closed borders with no corner, as around a lot that has only one neighbor.
  for half in 0..sides.size {
    if sides[half] is none { borders.add(u32(half), edit sides) }
  }

  borders.link(sides.map(side => side else panic("every half is in a border")))
  borders
}

fn find_turns(mesh: Mesh) -> List<u32> {
  var halves = List.filled_by(2 * mesh.edges.size, half => u32(half))
  halves.sort_by_int(half => origin(mesh, half))

  var turns = List.filled(halves.size, u32(0)), fan = List<u32>()
  for group in halves.chunks_by(half => origin(mesh, half)) {
    center = mesh.points[origin(mesh, group[0])]
    fan.clear()
    fan.extend(group)

    // Even halves head east and odd ones west, so two of a kind are less than half a turn apart.
    fan.sort_with((a, b) => {
      if a % 2 != b % 2 { return a % 2 == 0 }
      geometry.cross(center, mesh.points[origin(mesh, a ^ 1)], mesh.points[origin(mesh, b ^ 1)]) > 0
    })

    for i, half in fan { turns[half] = fan[(i + 1) % fan.size] }
  }

  turns
}

fn origin(mesh: Mesh, half: u32) -> u32 {
  if half % 2 == 0 { mesh.edges[half / 2].low } else { mesh.edges[half / 2].high }
}

fn Borders.leaves_corner(self, half: u32) -> Bool { @turns[@turns[half]] != half }

// Returns the half that goes on around the land on this one's right.
fn Borders.following(self, half: u32) -> u32 { @turns[half ^ 1] }

fn Borders.each_half(self, first: u32, visit: fn(u32)) {
  var half = first
  loop {
    visit(half)
    half = @following(half)
    if half == first or @leaves_corner(half) { break }
  }
}

// Adds the border that begins with a half, and notes which side each of its halves is in.
fn Borders.add(edit self, first: u32, edit sides: [u32?]) {
  side = u32(@first_halves.size)
  var last = first
  @each_half(first, half => {
    sides[half] = side
    sides[half ^ 1] = side + 1
    last = half
  })

  @first_halves.extend([first, last ^ 1])
}

fn Borders.link(edit self, sides: [u32]) {
  // A side ends with the reverse of the half that the opposite side begins with.
  for side in 0..@first_halves.size {
    @links.next.push(sides[@following(@first_halves[side ^ 1] ^ 1)])
  }

  // Above the top edge at an island's westernmost point is the outside, so that's where tours
  // begin.
  for index, edge in @mesh.edges {
    if @mesh.edges.get(index + 1)?.low != edge.low { @links.starts.push(sides[2 * index + 1]) }
  }
}

// Returns the parcel whose ring a side is in, or none for land that isn't mapped.
pub fn Borders.parcel(self, side: u32) -> u32? {
  half = @first_halves[side]
  if half % 2 == 0 { @mesh.edges[half / 2].right } else { @mesh.edges[half / 2].left }
}

// Returns the points along a side, from its start to its end.
pub fn Borders.path(self, side: u32) -> List<Point> {
  first = @first_halves[side]
  var points: List<Point> = [@mesh.points[origin(@mesh, first)]]
  @each_half(first, half => points.push(@mesh.points[origin(@mesh, half ^ 1)]))
  points
}
