// Sorts what `compare` finds in two definitions by what it means for measuring a shift.
import ./axis_promises
import ./compare { Finding }
import ./promises
import ./shift_promises
import ./systems { System }

pub data Faults {
  objections: List<Finding>,  // These rule out `within`, whatever the distances are.
  has_swapped_axes: Bool,
  has_datum_fault: Bool,  // The grids' datums or their TOWGS84s differ, or are in doubt.
}

// Each definition begins with its grid.
pub fn between(left: [System], right: [System]) -> Faults {
  require left.size > 0, right.size > 0

  claim result.has_swapped_axes == axis_promises.have_any_axes_out_of_place(left, right)

  // The rest only matters for grids that can be measured on, which have no standard parallels.
  claim if left[0].kind == right[0].kind and not promises.may_cross_parallels(left[0], right[0]) {
    result.has_datum_fault == not shift_promises.positions_carry_over(left[0], right[0])
      and result.objections.is_empty() == shift_promises.agree_in_all_else(left, right)
  }

  of_grids = compare.compare_systems(left[0], right[0])
  of_others = compare.compare(left[1..], right[1..]).findings
  Faults {
    objections: of_grids.filter(finding => is_fault(finding) and not is_in_the_distances(finding))
      + of_others.filter(is_fault),
    has_swapped_axes: of_grids.any(is_swap) or of_others.any(is_swap),
    has_datum_fault: of_grids.any(is_fault_with_datums),
  }
}

fn is_fault(finding: Finding) -> Bool { finding.verdict != :equivalent }

fn is_swap(finding: Finding) -> Bool { finding.subject == :axes(:swapped) }

fn is_fault_with_datums(finding: Finding) -> Bool {
  is_fault(finding) and finding.subject is :datum | :numbers(:wgs84_shift)
}

// A TOWGS84 goes into the distances too, but it's only good to meters.
fn is_in_the_distances(finding: Finding) -> Bool {
  finding.verdict == :different and finding.subject is :numbers(part) and part != :wgs84_shift
}
