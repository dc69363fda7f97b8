// Why each border has two sides, and why a walk passes every side of its ring.
part of planar

proof fn PlanarMap.opposites_are_mutual(self, at: Int) {
  require 0 <= at < @kinds.size

  spec far = @opposite_at(at)
  claim 0 <= far < @kinds.size and far != at and @opposite_at(far) == at

  unfold @opposite_at(at)
  unfold @opposite_at(far)
  @kinds.position_undoes_count(at)
  if @kinds.bit(at) {
    @tree.partners_are_mutual(@kinds.count(true, at))
  } else {
    @others.partners_are_mutual(@kinds.count(false, at))
  }
}
