import ./application { Application }
import ./fence
import ./grids { Grid, random_grid }
import ./tables { parcel_with_id }
import ./walks

const sample: List<u8> = encode(Grid { rows: ["ab.c", "11.."] }.village())

fn all_walks(village: Village) -> List<List<walks.Boundary>> {
  List.filled_by(village.parcels.size, parcel => walks.around(village, u32(parcel)))
}

test "a saved village reads back the same" (seed: Int, size: u8) {
  built = random_grid(seed, size % 6).village()
  loaded = decode(encode(built))
  expect loaded.parcels == built.parcels and loaded.owners == built.owners
  expect all_walks(loaded) == all_walks(built)
  for lot in 0..u32(built.parcels.size) {
    if built.is_lane(lot) { continue }

    rule = fence.Rule { lanes: :within(9.995) }
    expect fence.find_neighbors(loaded, Application([lot]), rule)
      == fence.find_neighbors(built, Application([lot]), rule)
  }
}

test "a file whose lists don't fit its strings is refused" {
  var saved = into_saved(decode(sample))
  match each(0..3) {
    0 => _ = saved.ring_parcels.pop()
    1 => saved.ring_parcels.push(none)
    else => saved.parcels.grow_to(saved.ring_parcels.size + 1, copy saved.parcels[1])
  }

  expect refusal(seal(bytes.encode(saved))) == :damaged
}

test "a file that lacks one of its four frontages is refused" {
  var saved = into_saved(Grid { rows: ["ab.", "112"] }.village())
  _ = saved.frontages.swap_remove(saved.frontages.keys()[each(0..4)])
  expect from_saved(saved) is none
}

test "a file that's cut short, or has any bit flipped, is refused" {
  for at in 0..sample.size {
    reason: Unreadable = if at < signature.size { :not_a_map } else { :damaged }
    expect refusal(sample[..at]) == reason
    for bit in 0..8 {
      var file = copy sample
      file[at] ^= u8(1) << bit
      expect refusal(file) == reason
    }
  }
}

fn refusal(file: [u8]) -> Unreadable? {
  _ = decode(file) catch reason { return reason }
  none
}

test "a forged file with a good checksum is refused, or else safe to walk" {
  body = sample[signature.size + 4..]
  for at in 0..body.size {
    for byte in 0..256 {
      var forged = copy body
      forged[at] = u8(byte)
      loaded = decode(seal(forged)) catch :damaged { continue }
      for walk in all_walks(loaded) { expect walk.all(boundary => boundary.contacts.size > 0) }
      lots = Set.of(["a", "b"].filter_map(id => parcel_with_id(loaded, id)))
      several = Application(lots.keys(), [parcel_with_id(loaded, "1"), none])
      _ = several.impossible_sides(loaded)
      _ = fence.find_neighbors(loaded, several, fence.Rule { counts_corners: true, lanes: :whole })

      lot = parcel_with_id(loaded, "a") else continue
      findings = fence.find_neighbors(loaded, Application([lot]), fence.Rule { lanes: :within(10) })
      expect findings.list.by_owner.all((owner, _) => owner < loaded.owners.size)
    }
  }
}
