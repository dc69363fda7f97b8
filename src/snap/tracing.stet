// The sides of the outlines as they were drawn, less the points that thinning left out.
import graph { Graph }
import ../geometry { Segment }
import ./sheet { Sheet }

// Two sides are copies of one border if they touch for more than this many snap distances. Over a
// shorter run, they may be two steps of a finely drawn line.
const min_shared_run = 2

// The parcel is on the right, going from one point to the other.
pub data DrawnSide { from: u32, to: u32, parcel: u32, part: u32 }

pub type Tracing {
  sheet: read Sheet,
  pub readonly sides: List<DrawnSide>,  // In the order of their parcels, and then of their parts.
  far_ends: Graph,                      // For each point, the other ends of its sides.
}

pub fn Tracing.new(sheet: Sheet, take sides: List<DrawnSide>) -> Tracing {
  var pairs = List<(Int, Int)>()
  for side in sides { pairs.extend([(side.from, side.to), (side.to, side.from)]) }
  far_ends = Graph.from_edges(sheet.points.size, pairs) else panic("a side's ends are on the sheet")
  Tracing { sheet, sides, far_ends }
}

// Whether a point is still in an outline.
pub fn Tracing.is_kept(self, index: u32) -> Bool { not @far_ends.successors(index).is_empty() }

// Fills `near` with the points that touch a segment, and are still in an outline.
pub fn Tracing.find_near(self, segment: Segment, edit near: List<u32>) {
  @sheet.find_near(segment, 1, edit near)
  near.retain(index => @is_kept(index))
}

// Whether a point ends a copy of one of the sides that were drawn from another.
pub fn Tracing.copies_side_from(self, index: u32, other: u32) -> Bool {
  @far_ends.successors(other).any(next => @ends_copy(index, @sheet.segment(other, next)))
}

// Whether a point that's near a side has a side of its own that runs along that one.
pub fn Tracing.ends_copy(self, index: u32, drawn: Segment) -> Bool {
  @far_ends.successors(index).any(next => {
    other = @sheet.segment(index, next)
    [other.to, drawn.from, drawn.to].any(end => {
      geometry.length(other.from, end) > @sheet.in_steps(min_shared_run)
        and @sheet.touches(end, drawn)
        and @sheet.touches(end, other)
    })
  })
}
