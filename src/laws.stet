// Rules that relate one comparison to another. Nothing calls these: they're here to be proved.
import ./compare { compare }
import ./systems { System }

// The answer is the same whichever file is named first.
pub proof fn file_order_is_ignored(left: [System], right: [System]) {
  claim compare(left, right).verdict == compare(right, left).verdict
}

// A file is never different from its copy, and is equivalent to it if its datums are familiar.
pub proof fn a_copy_is_not_different(definition: [System]) {
  claim compare(definition, definition).verdict != :different
  claim (compare(definition, definition).verdict == :equivalent)
    == every system in definition { system.datum.meaning is :familiar(_) }
}
