import ./systems

pub fn are_same_datum(known: Aliases, left: Str, right: Str) -> Bool {
  meaning = known.meaning(:datum, left)
  meaning is :familiar(_) and meaning == known.meaning(:datum, right)
}

test "the built-in list knows Esri's names, and no near misses" {
  known = Aliases.built_in()
  expect are_same_datum(known, "d_wgs_1984", "WGS 84")
  expect not are_same_datum(known, "WGS_1984", "MONREF_1997")
  expect known.meaning(:datum, "Pulkovo_1942_58") == :unfamiliar("pulkovo_1942_58")
  expect known.meaning(:datum, "") == :nameless
  expect known.meaning(:projection, "WGS_1984") is :unfamiliar(_)
}

test "each parameter's case is named by a key in the built-in list" {
  part = each(systems.Part.all.filter(one => one.parameter is not none))
  expect Aliases.built_in().meaning_of_key(:parameter, part.name) is :familiar(_)
}

test "the user's list adds to the built-in one" {
  known = Aliases.built_in_and("# Ours\r\n\r\nDatum: СК-42 = Pulkovo 1942\r\ndatum: Pit")
  expect are_same_datum(known, "ск-42", "D_Pulkovo_1942")
  expect are_same_datum(known, "pit", "PIT")
  expect not are_same_datum(known, "Pit", "СК-42")
}
