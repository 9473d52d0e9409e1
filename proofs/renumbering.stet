// Why a thing's fits are still right once they're renumbered, to name points of the whole scan.

part of snug

proof fn renumbering_keeps_the_fit(
  box: Cuboid,
  alone: Cuboid,
  own: [Vec3<F64>],
  indexes: [Int],
  positions: [Vec3<F64>],
) {
  require are_picked(own, indexes, positions), wraps(alone, own), box.renumbers(alone, indexes)

  claim faces_name_contacts(box, indexes, positions)
  claim every point in own { box.contains(point) }

  cuboid.named_points_have_no_clearance(alone, own)
  cuboid.renumbering_moves_no_face(box, alone, indexes, own)
}

proof fn survey_agrees_with_compare(
  fits: Comparison,
  survey: Survey,
  alone: Comparison,
  own: [Vec3<F64>],
  indexes: [Int],
  positions: [Vec3<F64>],
  tolerance: Tolerance,
  snap_angle: SnapAngle,
) {
  require are_picked(own, indexes, positions), is_renumbered(fits, alone, indexes)
  require Survey(own, tolerance) returns made and identical(made, survey)
  require survey.comparison(snap_angle) returns _, identical(survey.comparison(snap_angle), alone)

  claim is_comparison_of(fits, indexes, positions, tolerance, snap_angle)

  prove every other: List<Vec3<F64>> {
    if are_picked(other, indexes, positions)
        and compare(other, itself, tolerance, snap_angle) returns again {
      is_renumbered(fits, again, indexes)
    }
  } by {
    prove identical(compare(other, itself, tolerance, snap_angle), alone)
  }
}
