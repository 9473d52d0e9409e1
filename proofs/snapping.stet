// What a snap angle changes, and what it leaves alone. Each law compares a call that has one with
// the same call without it.

part of snug

// If the fitted box snaps, it's the upright one and only the winner may differ besides.
spec fn is_snap_of(fits: Comparison, plain: Comparison, snap_angle: SnapAngle) -> Bool {
  if not snaps(plain.tilted_box.shape, snap_angle) { return identical(fits, plain) }
  identical(fits.tilted_box, plain.upright_box)
    and identical(fits.upright_box, plain.upright_box)
    and identical(fits.capsule, plain.capsule)
}

fn comparison_snaps_by_the_rule(
  points: [Vec3<F64>],
  tolerance: Tolerance,
  snap_angle: SnapAngle,
) -> ProofOnly<Bool> fails Problem {
  claim if succeeds { result }

  fits = compare(points, itself, tolerance, snap_angle)
  plain = compare(points, itself, tolerance)
  spec survey = Survey(positions_of(points, itself), tolerance)
  proof survey_snaps(survey, snap_angle)
  proof_only(is_snap_of(fits, plain, snap_angle))
}

// However its angles are judged, a box is never partly straightened, and keeps its label.
fn box_is_upright_or_unchanged(
  points: [Vec3<F64>],
  tolerance: Tolerance,
  snap_angle: SnapAngle,
) -> ProofOnly<Bool> fails Problem {
  claim if succeeds { result }

  fit = fit_box(points, itself, tolerance, snap_angle)
  plain = fit_box(points, itself, tolerance)
  upright = fit_upright_box(points, itself)
  spec survey = Survey(positions_of(points, itself), tolerance)
  prove identical(upright, survey.upright_box)
  prove identical(plain, survey.box_fit(survey.fitted_box))
  prove identical(fit, survey.box_fit(survey.tilted_box(snap_angle)))
  proof_only(
    fit.layout == plain.layout
      and (identical(fit, plain) or (snap_angle != 0.0 and identical(fit.shape, upright)))
  )
}

proof fn survey_snaps(survey: Survey, snap_angle: SnapAngle) {
  require survey.comparison(snap_angle) returns _, survey.comparison(0.0) returns _

  claim is_snap_of(survey.comparison(snap_angle), survey.comparison(0.0), snap_angle)
}

proof fn standing_box_snaps(
  thing: Thing,
  survey: Survey,
  box: Cuboid,
  own: [Vec3<F64>],
  positions: [Vec3<F64>],
  floor: Plane,
  tolerance: Tolerance,
  snap_angle: SnapAngle,
) {
  require are_picked(own, thing.indexes, positions)
  require Survey(own, tolerance) returns made and identical(made, survey)
  require survey.standing_box(floor, snap_angle) returns _,
    identical(survey.standing_box(floor, snap_angle), box)
  require thing.standing_box is some(fit)
    and fit.shape.renumbers(box, thing.indexes)
    and if identical(box, survey.upright_box) { identical(fit, thing.comparison.upright_box) }

  claim is_snapped_on(thing, positions, floor, tolerance, snap_angle)

  prove every other: List<Vec3<F64>> {
    if are_picked(other, thing.indexes, positions) { identical(other, own) }
  }

  prove if survey.standing_box(floor, 0.0) returns plain {
    is_snapped = floor.is_level() and snaps(plain, snap_angle)
    identical(box, if is_snapped { survey.upright_box } else { plain })
  }
}
