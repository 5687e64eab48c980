// The terms in which the claims speak of axes. They're written from the spec, and are kept apart
// from the code that they judge.
//
// Two of them are about swaps. `are_out_of_place` is the whole rule, so the claims that use it say
// exactly when axes count as swapped. `are_exchanged` is narrower, and is the plain case that
// SPEC.md forbids. It shares no term with the rule, so its claims would catch a slip there.
import ./axes { Axis }
import ./systems { System }

// This says that two axes each have the other's direction, or the other's name.
pub spec fn are_exchanged(left: [Axis], right: [Axis]) -> Bool {
  left.size == right.size and any i in 0..left.size {
    any j in 0..left.size {
      (left[i].direction != left[j].direction
          and right[i].direction == left[j].direction
          and right[j].direction == left[i].direction)
        or (left[i].name != left[j].name
          and right[i].name == left[j].name
          and right[j].name == left[i].name)
        or (left[i].common_name != left[j].common_name
          and right[i].common_name == left[j].common_name
          and right[j].common_name == left[i].common_name)
    }
  }
}

// This says that some name or direction is in another place. Unlike an exchange, that may be just
// one of them, or three that have each moved along.
pub spec fn are_out_of_place(left: [Axis], right: [Axis]) -> Bool {
  left.size == right.size and any i in 0..left.size {
    any j in 0..left.size {
      name_changes_place(left[i], left[j], right[i], right[j])
        or (left[i].direction != :other
          and changes_place(
            left[i].direction,
            left[j].direction,
            right[i].direction,
            right[j].direction,
          ))
    }
  }
}

// This says that what the left has in place `i`, the right has in place `j` instead.
spec fn changes_place<T: Exact>(left_i: T, left_j: T, right_i: T, right_j: T) -> Bool {
  left_i == right_j and left_i != right_i and left_j != right_j
}

// A name counts both as it's spelled and as the common name that it stands for.
spec fn name_changes_place(left_i: Axis, left_j: Axis, right_i: Axis, right_j: Axis) -> Bool {
  (left_i.name != "" and changes_place(left_i.name, left_j.name, right_i.name, right_j.name))
    or (left_i.common_name is not none
      and changes_place(
        left_i.common_name, left_j.common_name, right_i.common_name, right_j.common_name,
      ))
}

// An empty name and the direction OTHER say nothing, so they can't show a difference.
pub spec fn axes_differ(left: [Axis], right: [Axis]) -> Bool {
  left.size != right.size or are_out_of_place(left, right) or any i in 0..left.size {
    left[i].direction != right[i].direction
      and left[i].direction != :other
      and right[i].direction != :other
  }
}

pub spec fn point_the_same_ways(left: [Axis], right: [Axis]) -> Bool {
  left.size == right.size and every i in 0..left.size { left[i].direction == right[i].direction }
}

spec fn is_known_by_direction(axes: [Axis], at: Int) -> Bool {
  0 <= at < axes.size
    and axes[at].direction != :other
    and axes.count(axis => axis.direction == axes[at].direction) == 1
}

// Two axes may have different names only where their direction says which axis they are.
pub spec fn axes_match(left: [Axis], right: [Axis]) -> Bool {
  point_the_same_ways(left, right) and not axes_differ(left, right) and every i in 0..left.size {
    left[i].name == right[i].name
      or (is_known_by_direction(left, i) and is_known_by_direction(right, i))
  }
}

// The rest apply the two terms for swaps to whole systems.
pub spec fn have_exchanged_axes(left: System, right: System) -> Bool {
  are_exchanged(left.axes.list, right.axes.list)
    or (left.base is some(a)
      and right.base is some(b)
      and a.axes is some(x)
      and b.axes is some(y)
      and are_exchanged(x.list, y.list))
}

pub spec fn have_base_axes_out_of_place(left: System, right: System) -> Bool {
  left.base?.axes is some(a) and right.base?.axes is some(b) and are_out_of_place(a.list, b.list)
}

// The axes of two kinds of system aren't compared.
pub spec fn have_axes_out_of_place(left: System, right: System) -> Bool {
  left.kind == right.kind
    and (are_out_of_place(left.axes.list, right.axes.list)
      or have_base_axes_out_of_place(left, right))
}

pub spec fn have_any_axes_out_of_place(left: [System], right: [System]) -> Bool {
  any at in 0..min(left.size, right.size) { have_axes_out_of_place(left[at], right[at]) }
}
