// Repeating points changes nothing. These laws compare two calls, so no one function can claim
// them.

part of snug

// The longer list is the points, followed by any repeats of them. The next three laws say that
// those leave every bit of the answer as it was.
spec fn ends_in_repeats(longer: [Vec3<F64>], points: [Vec3<F64>]) -> Bool {
  is_measurable(points)
    and have_same_positions(points, longer)
    and identical(points, longer.first_items(points.size))
}

fn box_ignores_later_repeats(
  points: [Vec3<F64>],
  others: [Vec3<F64>],
  tolerance: Tolerance,
  snap_angle: SnapAngle,
) -> ProofOnly<Bool> fails Problem {
  proved require ends_in_repeats(others, points)

  claim succeeds and result

  prove is_measurable(others)
  fit = fit_box(points, itself, tolerance, snap_angle)
  again = fit_box(others, itself, tolerance, snap_angle)
  spec few = positions_of(points, itself)
  spec many = positions_of(others, itself)
  spec survey = Survey(few, tolerance)
  spec other = Survey(many, tolerance)
  proof surveys_agree(few, many, tolerance)
  proof box_fits_agree(survey, other, survey.tilted_box(snap_angle))
  proof_only(identical(fit, again))
}

fn capsule_ignores_later_repeats(
  points: [Vec3<F64>],
  others: [Vec3<F64>],
  tolerance: Tolerance,
) -> ProofOnly<Bool> fails Problem {
  proved require ends_in_repeats(others, points)

  claim succeeds and result

  prove is_measurable(others)
  (fit, again) = (fit_capsule(points, itself, tolerance), fit_capsule(others, itself, tolerance))
  spec few = positions_of(points, itself)
  spec many = positions_of(others, itself)
  prove identical(few, points) and identical(many, others)
  spec survey = Survey(few, tolerance)
  spec other = Survey(many, tolerance)
  proof surveys_agree(few, many, tolerance)
  proof capsule_fits_agree(survey, other)
  proof_only(identical(fit, again))
}

fn comparison_ignores_later_repeats(
  points: [Vec3<F64>],
  others: [Vec3<F64>],
  tolerance: Tolerance,
  snap_angle: SnapAngle,
) -> ProofOnly<Bool> fails Problem {
  proved require ends_in_repeats(others, points)

  claim succeeds and result

  prove is_measurable(others)
  fit = compare(points, itself, tolerance, snap_angle)
  again = compare(others, itself, tolerance, snap_angle)
  spec few = positions_of(points, itself)
  spec many = positions_of(others, itself)
  prove identical(few, points) and identical(many, others)
  spec survey = Survey(few, tolerance)
  spec other = Survey(many, tolerance)
  proof surveys_agree(few, many, tolerance)
  proof comparisons_agree(survey, other, snap_angle)
  proof_only(identical(fit, again))
}

// Repeats anywhere, and any order, can only change which indexes a box's fit names.
fn box_ignores_order(
  points: [Vec3<F64>],
  others: [Vec3<F64>],
  tolerance: Tolerance,
  snap_angle: SnapAngle,
) -> ProofOnly<Bool> fails Problem {
  proved require is_measurable(points), have_same_positions(points, others)

  claim succeeds and result

  prove is_measurable(others)
  fit = fit_box(points, itself, tolerance, snap_angle)
  again = fit_box(others, itself, tolerance, snap_angle)
  spec few = positions_of(points, itself)
  spec many = positions_of(others, itself)
  proof surveys_agree(few, many, tolerance)
  spec survey = Survey(few, tolerance)
  spec other = Survey(many, tolerance)
  prove identical(fit, survey.box_fit(survey.tilted_box(snap_angle)))
  prove identical(again, other.box_fit(other.tilted_box(snap_angle)))
  proof_only(
    fit.shape.coincides_with(again.shape)
      and fit.layout == again.layout
      and identical(fit.rounding, again.rounding)
  )
}

fn upright_box_ignores_repeats(points: [Vec3<F64>], others: [Vec3<F64>]) -> ProofOnly<Bool>
    fails Problem {
  proved require is_measurable(points), have_same_positions(points, others)

  claim succeeds and result

  (box, again) = (fit_upright_box(points, itself), fit_upright_box(others, itself))
  spec few = positions_of(points, itself)
  spec many = positions_of(others, itself)
  prove identical(few, points) and identical(many, others)
  proof distinct.ignores_repeats(few, many)
  proof cuboid.ignores_repeats(few, many, Cloud(Distinct(few).positions).origin, frame.upright)
  proof_only(
    box.coincides_with(again) and (identical(box, again) or not ends_in_repeats(others, points))
  )
}

spec fn Survey.is_continued_by(self, other: Survey) -> Bool {
  have_same_positions(@positions, other.positions)
    and identical(@positions, other.positions.first_items(@positions.size))
    and identical(@cloud, other.cloud)
    and identical(@upright_box, other.upright_box)
    and identical(@fitted_box, other.fitted_box)
    and identical(@tolerance, other.tolerance)
}

proof fn surveys_agree(points: [Vec3<F64>], others: [Vec3<F64>], tolerance: Tolerance) {
  require is_measurable(points), is_measurable(others), have_same_positions(points, others)
  require Survey(points, tolerance) returns _, Survey(others, tolerance) returns _

  spec survey = Survey(points, tolerance)
  spec other = Survey(others, tolerance)

  claim identical(survey.cloud, other.cloud) and identical(survey.tolerance, other.tolerance)
  claim survey.upright_box.coincides_with(other.upright_box)
  claim survey.fitted_box.coincides_with(other.fitted_box)
    and identical(survey.fitted_box.size(), other.fitted_box.size())
  claim if ends_in_repeats(others, points) { survey.is_continued_by(other) }

  distinct.ignores_repeats(points, others)
  cloud = Cloud(Distinct(points).positions)
  cuboid.ignores_repeats(points, others, cloud.origin, frame.upright)
  cuboid.ignores_repeats(points, others, cloud.origin, boxes.best_frame(cloud))
  choice_goes_by_sizes(
    cuboid.around(points, cloud.origin, boxes.best_frame(cloud)),
    cuboid.around(points, cloud.origin, frame.upright),
    cuboid.around(others, cloud.origin, boxes.best_frame(cloud)),
    cuboid.around(others, cloud.origin, frame.upright),
    cloud.rounding,
  )
}

proof fn choice_goes_by_sizes(
  turned: Cuboid,
  upright: Cuboid,
  other_turned: Cuboid,
  other_upright: Cuboid,
  rounding: F64,
) {
  require identical(turned.size(), other_turned.size()),
    identical(upright.size(), other_upright.size())

  claim is_worth_tilting(turned, upright, rounding)
    == is_worth_tilting(other_turned, other_upright, rounding)
}

proof fn box_fits_agree(survey: Survey, other: Survey, box: Cuboid) {
  require survey.is_continued_by(other)

  claim identical(survey.box_fit(box), other.box_fit(box))

  firsts_agree(survey.positions, other.positions)
  same_members_sorted(survey.box_fit(box).touching, other.box_fit(box).touching, (a, b) => a < b)
}

proof fn capsule_fits_agree(survey: Survey, other: Survey) {
  require survey.is_continued_by(other)
  require survey.capsule_fit() returns _, other.capsule_fit() returns _

  claim identical(survey.capsule_fit(), other.capsule_fit())

  (start, end) = capsules.best_ends(survey.cloud, survey.fitted_box)
  capsule.ignores_repeats(survey.positions, other.positions, start, end)
  firsts_agree(survey.positions, other.positions)
  same_members_sorted(survey.capsule_fit().touching, other.capsule_fit().touching, (a, b) => a < b)
}

proof fn comparisons_agree(survey: Survey, other: Survey, snap_angle: SnapAngle) {
  require survey.is_continued_by(other)
  require survey.comparison(snap_angle) returns _, other.comparison(snap_angle) returns _

  claim identical(survey.comparison(snap_angle), other.comparison(snap_angle))

  // It's made of three fits.
  box_fits_agree(survey, other, survey.upright_box)
  box_fits_agree(survey, other, survey.tilted_box(snap_angle))
  capsule_fits_agree(survey, other)
}

proof fn firsts_agree(points: [Vec3<F64>], others: [Vec3<F64>]) {
  require have_same_positions(points, others), identical(points, others.first_items(points.size))

  claim every index in 0..others.size { is_first(others, index) == is_first(points, index) }
}
