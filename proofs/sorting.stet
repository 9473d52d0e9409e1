// Why a scan's lists follow the rules, and its boxes still fit once they're renumbered.

part of snug

spec fn are_below(indexes: [Int], count: Int) -> Bool {
  every index in indexes { 0 <= index < count }
}

spec fn names_points_below(fits: Comparison, count: Int) -> Bool {
  fits.upright_box.shape.names_points_below(count)
    and fits.tilted_box.shape.names_points_below(count)
    and are_below(fits.upright_box.touching, count)
    and are_below(fits.tilted_box.touching, count)
    and are_below(fits.capsule.touching, count)
}

spec fn wraps(box: Cuboid, points: [Vec3<F64>]) -> Bool {
  box.names_points_below(points.size)
    and box.rests_on(points)
    and every point in points { box.contains(point) }
}

proof fn two_sides_place_each_once(
  things: [List<Int>],
  strays: [Int],
  positions: [Vec3<F64>],
  floor: Plane?,
) {
  require groups.share_out(things, strays, firsts_where(false, positions, floor))

  claim places_each_once(things, strays, firsts_where(true, positions, floor), positions)
}

proof fn renumbering_keeps_the_fit(
  box: Cuboid,
  alone: Cuboid,
  own: [Vec3<F64>],
  indexes: [Int],
  positions: [Vec3<F64>],
) {
  require are_picked(own, indexes, positions), wraps(alone, own), box.renumbers(alone, indexes)

  claim faces_name_contacts(box, indexes, positions)
  claim every point in own { box.contains(point) }

  cuboid.named_points_have_no_clearance(alone, own)
  cuboid.renumbering_moves_no_face(box, alone, indexes, own)
}

proof fn survey_agrees_with_compare(
  fits: Comparison,
  survey: Survey,
  alone: Comparison,
  own: [Vec3<F64>],
  indexes: [Int],
  positions: [Vec3<F64>],
  tolerance: Tolerance,
  snap_angle: SnapAngle,
) {
  require are_picked(own, indexes, positions), is_renumbered(fits, alone, indexes)
  require Survey(own, tolerance) returns made and identical(made, survey)
  require survey.comparison(snap_angle) returns _, identical(survey.comparison(snap_angle), alone)

  claim is_comparison_of(fits, indexes, positions, tolerance, snap_angle)

  prove every other: List<Vec3<F64>> {
    if are_picked(other, indexes, positions)
        and compare(other, itself, tolerance, snap_angle) returns again {
      is_renumbered(fits, again, indexes)
    }
  } by {
    prove identical(compare(other, itself, tolerance, snap_angle), alone)
  }
}
