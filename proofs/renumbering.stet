// Why a thing's fits are still right once they're renumbered, to name points of the whole scan.

part of snug

// All that `thing_of` claims follows from how it makes a thing out of a survey.
proof fn renumbered_survey_measures(
  thing: Thing,
  survey: Survey,
  positions: [Vec3<F64>],
  floor: Plane?,
  tolerance: Tolerance,
  snap_angle: SnapAngle,
) {
  require are_picked(survey.positions, thing.indexes, positions)
  require Survey(survey.positions, tolerance) returns made and identical(made, survey)
  require survey.comparison(snap_angle) returns _,
    identical(thing.comparison, renumbered(survey.comparison(snap_angle), thing.indexes))
  require (thing.standing_box is none) == (floor is none),
    (thing.parcel_size is none) == (floor is none)
  require if floor is some(plane) {
    box = survey.standing_box(plane, snap_angle)
    survey.standing_box(plane, snap_angle) returns _
      and thing.standing_box is some(fit)
      and identical(fit, renumbered_box(survey.box_fit(box), thing.indexes))
  }

  claim is_measured(thing, positions, floor, tolerance, snap_angle)

  (own, indexes, fits) = (survey.positions, thing.indexes, thing.comparison)

  // The comparison is the one that `compare` gives, and its wrappers still hold the points.
  alone = survey.comparison(snap_angle)
  survey_agrees_with_compare(fits, survey, alone, own, indexes, positions, tolerance, snap_angle)
  renumbering_keeps_the_fit(fits.upright_box.shape, survey.upright_box, own, indexes, positions)
  tilted = survey.tilted_box(snap_angle)
  renumbering_keeps_the_fit(fits.tilted_box.shape, tilted, own, indexes, positions)
  prove every point in own { fits.capsule.shape.contains(point) }

  // The standing box still holds them too, and has snapped by the rule.
  if floor is some(plane) and thing.standing_box is some(fit) {
    box = survey.standing_box(plane, snap_angle)
    renumbering_keeps_the_fit(fit.shape, box, own, indexes, positions)
    standing_box_snaps(thing, survey, box, own, positions, plane, tolerance, snap_angle)
  }
}

proof fn renumbering_keeps_the_fit(
  box: Cuboid,
  alone: Cuboid,
  own: [Vec3<F64>],
  indexes: [Int],
  positions: [Vec3<F64>],
) {
  require are_picked(own, indexes, positions), wraps(alone, own), box.renumbers(alone, indexes)

  claim faces_name_contacts(box, indexes, positions)
  claim every point in own { box.contains(point) }

  cuboid.named_points_have_no_clearance(alone, own)
  cuboid.renumbering_moves_no_face(box, alone, indexes, own)
}

proof fn survey_agrees_with_compare(
  fits: Comparison,
  survey: Survey,
  alone: Comparison,
  own: [Vec3<F64>],
  indexes: [Int],
  positions: [Vec3<F64>],
  tolerance: Tolerance,
  snap_angle: SnapAngle,
) {
  require are_picked(own, indexes, positions), is_renumbered(fits, alone, indexes)
  require Survey(own, tolerance) returns made and identical(made, survey)
  require survey.comparison(snap_angle) returns _, identical(survey.comparison(snap_angle), alone)

  claim is_comparison_of(fits, indexes, positions, tolerance, snap_angle)

  prove every other: List<Vec3<F64>> {
    if are_picked(other, indexes, positions)
        and compare(other, itself, tolerance, snap_angle) returns again {
      is_renumbered(fits, again, indexes)
    }
  } by {
    prove identical(compare(other, itself, tolerance, snap_angle), alone)
  }
}
