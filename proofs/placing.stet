// Why each position of a scan ends up in exactly one place.

part of snug

proof fn two_sides_place_each_once(
  things: [List<Int>],
  strays: [Int],
  positions: [Vec3<F64>],
  floor: Plane?,
) {
  require groups.share_out(things, strays, firsts_where(false, positions, floor))

  claim places_each_once(things, strays, firsts_where(true, positions, floor), positions)
}
