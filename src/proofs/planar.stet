// Why each border has two sides, and why a walk passes every side of its ring.
part of planar

pub proof fn PlanarMap.opposites_are_mutual(self, at: Int) {
  require 0 <= at < @symbol_count()

  spec far = @opposite_at(at)
  claim 0 <= far < @symbol_count() and far != at and @opposite_at(far) == at

  @kinds.position_undoes_count(at)
  if @kinds.bit(at) {
    @tree.partners_are_mutual(@kinds.count(true, at))
  } else {
    @others.partners_are_mutual(@kinds.count(false, at))
  }
}

// The gap in the tree's string that's just before a position.
spec fn PlanarMap.gap_at(self, at: Int) -> Int { @kinds.count(true, at) }

spec fn PlanarMap.closes_at(self, at: Int) -> Bool {
  @kinds.bit(at) and not @tree.bits.bit(@gap_at(at))
}

spec fn PlanarMap.ends_island(self, at: Int) -> Bool {
  @closes_at(at) and depth_in(@tree.bits, @gap_at(at)) == 1
}

spec fn PlanarMap.after_at(self, at: Int) -> Int {
  if @ends_island(at + 1) { @opposite_at(at + 1) + 1 } else { at + 1 }
}

// Where a ring's pair opens, in the tree's string and among all the symbols.
spec fn PlanarMap.open_of(self, ring: Int) -> Int { @tree.bits.position_of(true, ring) }

spec fn PlanarMap.start_of(self, ring: Int) -> Int { @kinds.position_of(true, @open_of(ring)) }

proof fn PlanarMap.parens_pair_up(self, at: Int) {
  require 0 <= at < @kinds.size, @kinds.bit(at)

  spec far = @opposite_at(at)
  claim @gap_at(at) < @tree.bits.size and @gap_at(at + 1) == @gap_at(at) + 1
  claim @gap_at(far) == @tree.partner_of(@gap_at(at)) and @gap_at(far + 1) == @gap_at(far) + 1
  claim if @closes_at(at) { 0 <= far < at } else { at < far < @kinds.size }

  unfold @opposite_at(at)
  @kinds.position_undoes_count(at)
  @tree.partners_are_mutual(@gap_at(at))
  @kinds.count_grows(true, min(at, far), max(at, far))
}

// A ring's symbols are those that are inside its pair, and inside no pair within that.
proof fn PlanarMap.ring_by_depth(self, ring: Int, at: Int) {
  require 0 <= ring < @tree.bits.ones, at >= 0

  spec open = @open_of(ring)
  spec gap = @gap_at(at)
  claim (@ring_at(at) == ring)
    == (open < gap <= @tree.partner_of(open)
      and depth_in(@tree.bits, gap) == depth_in(@tree.bits, open) + 1)

  @kinds.count_grows(true, 0, at)
  if depth_in(@tree.bits, gap) > 0 {
    found = @tree.opening(gap)
    parens.depth_steps(@tree.bits, found)
    if found != open {
      @tree.bits.count_grows(true, min(open, found) + 1, max(open, found))
    }
  }
}

proof fn PlanarMap.ring_ends(self, ring: Int, at: Int) {
  require 0 <= ring < @tree.bits.ones, 0 <= at < @kinds.size, @ring_at(at) == ring, @closes_at(at)
  claim @opposite_at(at) == @start_of(ring)
  claim if @ends_island(at) { not @is_side_of(ring, at) }
  claim every later in at + 1..@kinds.size { @ring_at(later) != ring }

  @ring_by_depth(ring, at)
  @tree.partners_are_mutual(@open_of(ring))
  parens.depth_steps(@tree.bits, @gap_at(at))
  prove every later in at + 1..@kinds.size { @ring_at(later) != ring } by {
    @ring_by_depth(ring, later)
    @kinds.count_grows(true, at + 1, later)
  }
}

// After a bracket, or a whole pair of parentheses, the tour is in the same ring again.
proof fn PlanarMap.ring_goes_on(self, ring: Int, at: Int, next: Int) {
  require 0 <= ring < @tree.bits.ones, 0 <= at < @kinds.size, @ring_at(at) == ring
  require not @closes_at(at), next == 1 + if @kinds.bit(at) { @opposite_at(at) } else { at }
  claim at < next < @kinds.size and @ring_at(next) == ring
  claim every passed in at + 1..next { @ring_at(passed) != ring }

  @ring_by_depth(ring, at)
  @tree.partners_are_mutual(@open_of(ring))
  if @kinds.bit(at) {
    @parens_pair_up(at)
    @tree.partners_are_mutual(@gap_at(at))
    prove every passed in at + 1..next { @ring_at(passed) != ring } by {
      @ring_by_depth(ring, passed)
      @kinds.count_grows(true, at + 1, passed)
      @kinds.count_grows(true, passed, next - 1)
    }
  }

  @ring_by_depth(ring, next)
}

proof fn PlanarMap.walk_begins(self, ring: Int) {
  require 0 <= ring < @tree.bits.ones

  spec start = @start_of(ring)
  claim @after_at(start) == start + 1 and @ring_at(start + 1) == ring
  claim every earlier in 0..=start { @ring_at(earlier) != ring }

  @tree.partners_are_mutual(@open_of(ring))
  parens.depth_steps(@tree.bits, @open_of(ring))
  @kinds.count_steps(start)
  @ring_by_depth(ring, start + 1)
  if @ends_island(start + 1) { @ring_ends(ring, start + 1) }
  prove every earlier in 0..=start { @ring_at(earlier) != ring } by {
    @ring_by_depth(ring, earlier)
  }
}

// A step goes to the ring's next side, or back to its first if there are no more.
proof fn PlanarMap.walk_skips_nothing(self, ring: Int, at: Int) {
  require 0 <= ring < @tree.bits.ones, 0 <= at < @kinds.size, @ring_at(at) == ring

  spec from = if @kinds.bit(at) { @opposite_at(at) } else { at }
  spec next = @after_at(from)
  claim next == @start_of(ring) + 1 or at < next and @ring_at(next) == ring
  claim every passed in at + 1..(if at < next { next } else { @kinds.size }) {
    not @is_side_of(ring, passed)
  }

  @walk_begins(ring)
  if @closes_at(at) {
    @ring_ends(ring, at)
  } else {
    @ring_goes_on(ring, at, from + 1)
    if @ends_island(from + 1) { @ring_ends(ring, from + 1) }
  }
}
