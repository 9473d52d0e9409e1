// The terms that `measure_scan`'s claims are written in. They're never compiled.

part of snug

spec fn first_bad_setting(gap: F64, fewest: Int, floor: Floor?) -> BadSetting? {
  if not (0.0 < gap < F64.infinity()) { return :gap }
  if fewest < 1 { return :fewest }
  plane = floor else return none
  if not is_in_range(plane.spot) { return :floor_spot }
  if not frame.has_direction(plane.up) { return :floor_up }
  if not (0.0 <= plane.margin < F64.infinity()) { return :floor_margin }
  none
}

spec fn is_sorted_out(
  scan: Scan,
  positions: [Vec3<F64>],
  gap: Gap,
  fewest: Int,
  floor: Plane?,
) -> Bool {
  opaque
  things = scan.things.map(thing => thing.indexes)
  places_each_once(things, scan.strays, scan.floor_points, positions)
    and scan.floor_points == firsts_where(true, positions, floor)
    and groups.are_sifted(
      things,
      scan.strays,
      positions,
      firsts_where(false, positions, floor),
      gap,
      fewest,
    )
}

spec fn is_measured(
  thing: Thing,
  positions: [Vec3<F64>],
  floor: Plane?,
  tolerance: Tolerance,
  snap_angle: SnapAngle,
) -> Bool {
  opaque
  is_inside_its_wrappers(thing, positions)
    and is_comparison_of(thing.comparison, thing.indexes, positions, tolerance, snap_angle)
    and stands_on(thing, positions, floor)
    and if floor is some(plane) {
      is_snapped_on(thing, positions, plane, tolerance, snap_angle)
    }
}

// The first point at each position is in exactly one list, and no list has anything else.
spec fn places_each_once(
  things: [List<Int>],
  strays: [Int],
  floor_points: [Int],
  positions: [Vec3<F64>],
) -> Bool {
  opaque
  lists_firsts(floor_points, positions)
    and lists_firsts(strays, positions)
    and (every thing in things { lists_firsts(thing, positions) })
    and groups.are_disjoint(things)
    and every index in 0..positions.size {
      if is_first(positions, index) {
        is_in_a_thing = any thing in things { thing.has(index) }
        Int(floor_points.has(index)) + Int(strays.has(index)) + Int(is_in_a_thing) == 1
      }
    }
}

spec fn lists_firsts(indexes: [Int], positions: [Vec3<F64>]) -> Bool {
  groups.rises(indexes) and every index in indexes { is_first(positions, index) }
}

// The first point at each position that is part of the floor, or at each that isn't.
spec fn firsts_where(is_floor: Bool, positions: [Vec3<F64>], floor: Plane?) -> [Int] {
  opaque

  claim lists_firsts(result, positions)
  claim every index in 0..positions.size {
    result.has(index)
      == (is_first(positions, index) and is_floor_point(positions[index], floor) == is_floor)
  }

  range_list(0, positions.size).filter(index => {
    is_first(positions, index) and is_floor_point(positions[index], floor) == is_floor
  })
}

spec fn is_inside_its_wrappers(thing: Thing, positions: [Vec3<F64>]) -> Bool {
  opaque
  every index in thing.indexes {
    positions.get(index) is some(point)
      and thing.comparison.upright_box.shape.contains(point)
      and thing.comparison.tilted_box.shape.contains(point)
      and thing.comparison.capsule.shape.contains(point)
      and if thing.standing_box is some(box) { box.shape.contains(point) }
  }
}

spec fn is_comparison_of(
  fits: Comparison,
  indexes: [Int],
  positions: [Vec3<F64>],
  tolerance: Tolerance,
  snap_angle: SnapAngle,
) -> Bool {
  opaque
  every own: List<Vec3<F64>> {
    if are_picked(own, indexes, positions)
        and compare(own, itself, tolerance, snap_angle) returns alone {
      is_renumbered(fits, alone, indexes)
    }
  }
}

spec fn are_picked(own: [Vec3<F64>], indexes: [Int], positions: [Vec3<F64>]) -> Bool {
  own.size == indexes.size and every i in 0..own.size {
    0 <= indexes[i] < positions.size and identical(own[i], positions[indexes[i]])
  }
}

spec fn names_points_below(fits: Comparison, count: Int) -> Bool {
  fits.upright_box.shape.names_points_below(count)
    and fits.tilted_box.shape.names_points_below(count)
    and are_below(fits.upright_box.touching, count)
    and are_below(fits.tilted_box.touching, count)
    and are_below(fits.capsule.touching, count)
}

// They're the same, but that the first names `indexes[i]` wherever the second names point i.
spec fn is_renumbered(fits: Comparison, alone: Comparison, indexes: [Int]) -> Bool {
  opaque
  fits.tightest == alone.tightest
    and fits.upright_box.shape.renumbers(alone.upright_box.shape, indexes)
    and fits.tilted_box.shape.renumbers(alone.tilted_box.shape, indexes)
    and identical(fits.capsule.shape, alone.capsule.shape)
    and has_same_findings(fits.upright_box, alone.upright_box, indexes)
    and has_same_findings(fits.tilted_box, alone.tilted_box, indexes)
    and has_same_findings(fits.capsule, alone.capsule, indexes)
}

spec fn has_same_findings<Shape>(fit: Fit<Shape>, alone: Fit<Shape>, indexes: [Int]) -> Bool {
  fit.layout == alone.layout
    and identical(fit.rounding, alone.rounding)
    and fit.touching.size == alone.touching.size
    and every k in 0..fit.touching.size { indexes.get(alone.touching[k]) == fit.touching[k] }
}

spec fn stands_on(thing: Thing, positions: [Vec3<F64>], floor: Plane?) -> Bool {
  opaque
  box = thing.standing_box else return floor is none and thing.parcel_size is none
  floor is not none
    and thing.parcel_size is not none
    and box.layout == thing.comparison.tilted_box.layout
    and identical(box.rounding, thing.comparison.tilted_box.rounding)
    and faces_name_contacts(box.shape, thing.indexes, positions)
}

// Where up is along x, y or z, a standing box that snaps is the upright one. Any other is `plain`,
// which is therefore the box that the thing has with no snap angle.
spec fn is_snapped_on(
  thing: Thing,
  positions: [Vec3<F64>],
  floor: Plane,
  tolerance: Tolerance,
  snap_angle: SnapAngle,
) -> Bool {
  opaque
  fit = thing.standing_box else return false
  every own: List<Vec3<F64>> {
    if are_picked(own, thing.indexes, positions)
        and Survey(own, tolerance) returns survey
        and survey.standing_box(floor, 0.0) returns plain {
      if floor.is_level() and snaps(plain, snap_angle) {
        identical(fit, thing.comparison.upright_box)
      } else {
        fit.shape.renumbers(plain, thing.indexes)
      }
    }
  }
}

spec fn faces_name_contacts(box: Cuboid, indexes: [Int], positions: [Vec3<F64>]) -> Bool {
  opaque
  every face in box.faces() {
    indexes.has(face.point)
      and positions.get(face.point) is some(point)
      and box.clearance(point) <= 0.0
  }
}
