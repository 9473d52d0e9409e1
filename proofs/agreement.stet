// The parts of an answer agree with one another, and so do the calls.

part of snug

fn comparison_has_the_boxes(
  points: [Vec3<F64>],
  tolerance: Tolerance,
  snap_angle: SnapAngle,
) -> ProofOnly<Bool> fails Problem {
  claim if succeeds { result }

  tilted = fit_box(points, itself, tolerance, snap_angle)
  spec survey = Survey(positions_of(points, itself), tolerance)
  prove identical(tilted, survey.box_fit(survey.tilted_box(snap_angle)))
  upright = fit_upright_box(points, itself)
  prove identical(upright, survey.upright_box)
  fits = compare(points, itself, tolerance, snap_angle)

  // All three calls start from the same survey.
  prove identical(fits, survey.comparison(snap_angle))
  proof_only(identical(fits.upright_box.shape, upright) and identical(fits.tilted_box, tilted))
}

// So `fit_capsule` has the label of the fitted box, which it doesn't return.
fn comparison_has_the_capsule(
  points: [Vec3<F64>],
  tolerance: Tolerance,
  snap_angle: SnapAngle,
) -> ProofOnly<Bool> fails Problem {
  claim if succeeds { result }

  (fits, fit) =
    (compare(points, itself, tolerance, snap_angle), fit_capsule(points, itself, tolerance))
  proof_only(identical(fits.capsule, fit))
}

// Where both boxes have a volume, no wrapper has less than the one that's called the tightest.
fn none_beats_the_tightest(
  points: [Vec3<F64>],
  tolerance: Tolerance,
  snap_angle: SnapAngle,
) -> ProofOnly<Bool> fails Problem {
  claim if succeeds { result }

  fits = compare(points, itself, tolerance, snap_angle)
  proof cloud.rounding_is_positive(fits.tilted_box.rounding, points.map(point => itself(point)))
  proof tightest_is_least(fits)
  proof_only(has_none_smaller(fits))
}

// The point that a face names is in the touching list too.
fn faces_name_touching_points(
  points: [Vec3<F64>],
  tolerance: Tolerance,
  snap_angle: SnapAngle,
) -> ProofOnly<Bool> fails Problem {
  claim if succeeds { result }

  fit = fit_box(points, itself, tolerance, snap_angle)
  proof named_points_touch(fit, points.map(point => itself(point)), tolerance)
  proof_only(every face in fit.shape.faces() { fit.touching.has(face.point) })
}

spec fn has_none_smaller(fits: Comparison) -> Bool {
  (upright, tilted, rounding) =
    (fits.upright_box.shape, fits.tilted_box.shape, fits.tilted_box.rounding)
  least = fits.volume(fits.tightest)
  is_beaten =
    upright.volume() < least or tilted.volume() < least or fits.capsule.shape.volume() < least
  not (is_beaten and has_volume(upright, rounding) and has_volume(tilted, rounding))
}

proof fn tightest_is_least(fits: Comparison) {
  spec upright = fits.upright_box.shape
  spec tilted = fits.tilted_box

  require names_the_tightest(fits),
    is_no_larger(tilted.shape, upright, tilted.rounding),
    tilted.rounding > 0.0

  claim has_none_smaller(fits)

  cuboid.equal_boxes_have_equal_sides(tilted.shape, upright)
}

proof fn named_points_touch(fit: Fit<Cuboid>, points: [Vec3<F64>], tolerance: Tolerance) {
  require is_measurable(points), is_rounding_of(fit.rounding, points)
  require fit.shape.rests_on(points), every point in points { fit.shape.contains(point) }
  require lists_box_contacts(fit, points, tolerance)

  claim every face in fit.shape.faces() { fit.touching.has(face.point) }

  cloud.rounding_is_positive(fit.rounding, points)
  cuboid.named_points_have_no_clearance(fit.shape, points)
  prove fit.shape.dimensions()[2] * 1e-6 >= 0.0
}
