const met: List<Neighbor> = [
  Neighbor { lot: 1, owner: 7, reason: :corner },
  Neighbor { lot: 2, owner: 8, reason: :border },
  Neighbor { lot: 1, owner: 7, reason: :border },
  Neighbor { lot: 3, owner: 8, reason: :corner },
  Neighbor { lot: 2, owner: 8, reason: :border },
]

test "a lot is listed at its first border, even if its corner came earlier" {
  expect list(met, counts_corners: false).affected == met[1..3]
  expect list(met, counts_corners: true).affected == met[1..4]
}

test "notices are in the order of each owner's first lot" {
  notices = list(met, counts_corners: true).by_owner
  expect notices.keys() == [8, 7]
  expect notices.values().map(lots => lots.map(listed => listed.lot)) == [[2, 3], [1]]
}

expect list([], counts_corners: true).by_owner.is_empty()
