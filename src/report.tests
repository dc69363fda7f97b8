import ./grids { random_grid }

// In a grid, a lot's owner is named by its id in lower case, and has no address.
test "each affected lot is printed in order, and again in its owner's one notice" (seed: Int) {
  village = random_grid(seed, 5).village()
  rule = Rule { counts_corners: true, lanes: :whole }
  for parcel in village.parcels {
    :lot(fence_owner) = parcel.kind else continue
    lot = village.find(parcel.id) else panic("it's on the map")
    affected = fence.find_neighbors(village, lot, rule).list.affected
    ids = affected.map(listed => copy village.parcels[listed.lot].id)
    lines = notice_list(village, lot, fence_owner, rule)
    sections = lines.split_where(line => line.is_empty())
    expect sections[0] == [
      "Fence on lot {parcel.id}, owned by {parcel.id.lower_ascii()}",
      "Corners: counted",
      "Lanes: every lot on the same lane",
    ]

    expect sections[1][0] == "Affected lots, clockwise: {ids.size}"
    expect sections[1][1..]
      == List.filled_by(ids.size, i => "  lot {ids[i]}  {affected[i].reason.text}")

    by_owner = ids.group_by(id => id.lower_ascii())
    expect sections[2][0] == "Notices: {by_owner.size}"
    expect sections[2][1..] == by_owner.map((owner, lots) => {
      noun = if lots.size == 1 { "lot" } else { "lots" }
      remark = if owner == parcel.id.lower_ascii() { " (also owns lot {parcel.id})" } else { "" }
      "  {owner}: {noun} {lots.join(", ")}{remark}"
    })
  }
}
