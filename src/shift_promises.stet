// The terms in which `shift` makes its claims. Like those for `compare`, they're written from the
// requirements, and are kept apart from the code that they judge.
import ./aliases { Aliases }
import ./axis_promises
import ./ground
import ./promises { part_agrees, part_differs }
import ./systems { Part, System }

pub spec fn is_usable(part: Part, system: System) -> Bool {
  given = system.measures.get(part)?.distances
  match part {
    :wgs84_shift | :prime_meridian | :unit => true
    :ellipsoid =>
      not (given is some([_, flattening]) and ground.value_of(:flattening, flattening) > 0.02)
    :central_meridian | :false_easting | :false_northing => given is not none
    :latitude_of_origin => given is not none
      and not (given is some([angle]) and ground.value_of(:angle, angle).abs() > 90.0)
    :scale_factor => given is not none and not (given is some([scale]) and scale <= 0)
    else => given is none
  }
}

pub spec fn is_measurable_grid(system: System, known: Aliases) -> Bool {
  system.kind == :projected
    and system.projection?.meaning == known.meaning(:projection, "Transverse_Mercator")
    and system.datum.meaning is :familiar(_)
    and system.axes.list.size == 2
    and (any axis in system.axes.list { axis.direction == :east })
    and (any axis in system.axes.list { axis.direction == :north })
    and (every part: Part { is_usable(part, system) })
    and system.extras.size == 0
}

pub spec fn positions_carry_over(left: System, right: System) -> Bool {
  promises.share_a_familiar_datum(left, right) and part_agrees(:wgs84_shift, left, right, false)
}

spec fn reaches_wgs84(system: System) -> Bool {
  system.is_on_wgs84 or system.measures.has(:wgs84_shift)
}

pub spec fn can_be_measured(left: System, right: System, known: Aliases) -> Bool {
  is_measurable_grid(left, known)
    and is_measurable_grid(right, known)
    and (positions_carry_over(left, right) or (reaches_wgs84(left) and reaches_wgs84(right)))
}

// This says that a part agrees, or else that it's known to differ and isn't a TOWGS84.
pub spec fn is_accounted_for(part: Part, left: System, right: System) -> Bool {
  part_agrees(part, left, right, false)
    or (part != :wgs84_shift and part_differs(part, left.measures, right.measures, false))
}

pub spec fn differ_only_in_measured_parts(left: System, right: System) -> Bool {
  left.kind == right.kind
    and promises.codes_agree(left.codes.list, right.codes.list)
    and promises.share_a_familiar_datum(left, right)
    and promises.name_nothing_unfamiliar(left, right)
    and axis_promises.axes_match(left.axes.list, right.axes.list)
    and promises.projections_match(left, right)
    and promises.bases_match(left, right)
    and promises.all_extras_agree(left, right)
    and every part: Part { is_accounted_for(part, left, right) }
}

// This says that nothing which the distances leave out differs, or is in doubt.
pub spec fn agree_in_all_else(left: [System], right: [System]) -> Bool {
  left.size > 0
    and right.size > 0
    and differ_only_in_measured_parts(left[0], right[0])
    and promises.are_equivalent(left[1..], right[1..])
}
