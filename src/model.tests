// Writes made-up definitions out in many styles, and checks that the verdict depends on what they
// mean alone. The expected verdict is worked out from the words of SPEC.md and NOTES.md, with none
// of the program's code.
import ./aliases { Aliases }
import ./compare { Verdict }
import ./made_up { Definition, Edit, Kind, Number, Site, Style, alias_list, edited }
import ./reader

const known = Aliases.built_in_and(alias_list)

// A definition, as one contractor has written it.
data File { definition: Definition, style: Style }

fn worst(verdicts: [Verdict]) -> Verdict {
  if verdicts.has(:different) { return :different }
  if verdicts.has(:undecidable) { :undecidable } else { :equivalent }
}

fn unless(is_alike: Bool, verdict: Verdict) -> Verdict {
  if is_alike { :equivalent } else { verdict }
}

fn expected_verdict(site: Site, left: File, right: File) -> Verdict {
  (first, second) = (left.definition.shape.kinds(), right.definition.shape.kinds())
  var verdicts: List<Verdict> = [unless(first.size == second.size, :undecidable)]
  for at in 0..min(first.size, second.size) {
    verdicts.push(
      if first[at] == second[at] {
        expected_for_system(first[at], site, left, right)
      } else {
        :different
      }
    )
  }

  worst(verdicts)
}

fn expected_for_system(kind: Kind, site: Site, left: File, right: File) -> Verdict {
  (a, b) = (left.definition, right.definition)
  same_angles = left.style.angle_unit == right.style.angle_unit
  are_listed = a.datum != :unlisted and b.datum != :unlisted
  var verdicts: List<Verdict> = [
    if are_listed { unless(a.datum == b.datum, :different) } else { :undecidable },
    unless(a.axes_of(kind) == b.axes_of(kind), :different),
    unless(if kind == :geographic { same_angles } else { a.in_feet == b.in_feet }, :different),
    unless(a.has_extension == b.has_extension and a.has_tilt == b.has_tilt, :undecidable),
  ]

  if left.style.codes != :left_out and right.style.codes != :left_out {
    verdicts.push(
      unless(a.code.authority != b.code.authority or a.code.value == b.code.value, :undecidable)
    )
  }

  if kind == :grid {
    are_familiar = a.method.is_familiar and b.method.is_familiar
    verdicts.push(
      if are_familiar { unless(a.method == b.method, :different) } else { :undecidable }
    )

    // What isn't interpreted might hold an angle.
    verdicts.push(unless(same_angles or not (a.has_extension or a.has_tilt), :undecidable))
  }

  // Only Esri's form of heights has parameters, so one in the standard's form isn't paired with it.
  if kind == :heights and a.has_tilt {
    verdicts.push(unless(left.style.is_esri == right.style.is_esri, :undecidable))
  }

  worst(verdicts + Number.all.map(number => expected_for_number(number, kind, site, left, right)))
}

fn expected_for_number(number: Number, kind: Kind, site: Site, left: File, right: File) -> Verdict {
  givers = [left, right].filter(file => file.definition.gives(number, kind, file.style))
  movers = givers.filter(file => file.definition.moved.has(number))
  if givers.size == 1 {
    changes_nothing = match number {
      :northing | :height_shift => true
      :scale => site.has_true_scale
      :shift => site.has_zero_shift and givers[0].definition.datum == :wgs84
      else => false
    }

    return unless(changes_nothing and movers.is_empty(), :undecidable)
  }

  [mover] = movers else return :equivalent

  // Taken as degrees, so few radians would be no distance at all.
  is_in_radians = mover.style.angle_unit == :radian and kind != :geocentric
  if number == :prime_meridian and is_in_radians { :undecidable } else { :different }
}

// Checks both orders of the files, and returns the verdict.
fn check(site: Site, left: File, right: File) -> Verdict {
  first = reader.read_systems(left.definition.text(site, left.style), known)
  second = reader.read_systems(right.definition.text(site, right.style), known)
  expected = expected_verdict(site, left, right)
  expect compare.compare(first, second).verdict == expected
  expect compare.compare(second, first).verdict == expected
  expected
}

// With more differences than this, nearly every pair would be different.
type FewEdits = List<Edit> where it.size <= 2

test "style never changes the verdict" (
  site: Site,
  definition: Definition,
  edits: FewEdits,
  left_style: Style,
  right_style: Style,
) {
  left = File { definition, style: left_style }
  _ = check(site, left, File { definition, style: right_style })
  _ = check(site, left, File { definition: edited(definition, edits), style: right_style })
}

test "a number may be left out only if that changes nothing" {
  site = Site { meridian: 0, latitude: 0, has_true_scale: true, has_zero_shift: true }
  definition = Definition {
    shape: each(made_up.Shape.all),
    method: each(:transverse, :listed, :unlisted),
    datum: each(made_up.Datum.all),
  }

  style = Style { is_esri: true }
  for number in Number.all {
    shorter = edited(definition, [:omit(number)])
    _ = check(site, File { definition, style }, File { definition: shorter, style })
  }
}

test "each change is noticed by itself, in each kind of system" {
  site = Site {
    meridian: each(105, 180),
    latitude: 43,
    has_true_scale: false,
    has_zero_shift: false,
  }

  definition = Definition {
    shape: each(made_up.Shape.all),
    method: each(:transverse, :lambert, :listed, :unlisted),
  }

  other_style = Style {
    is_esri: true,
    angle_unit: each(made_up.AngleUnit.all),
    east_name: :lon,
    north_name: :n,
    letter_case: :upper,
    codes: :bare,
    order_seed: 2,
    turns: -1,
    is_rounded: true,
    crosses_parallels: true,
  }

  var verdicts = Set<Verdict>()
  for change in made_up.all_edits() {
    right = File { definition: edited(definition, [change]), style: other_style }
    verdicts.add(check(site, File { definition, style: Style {} }, right))
  }

  // Latitudes and longitudes in two units are different whatever else is true.
  in_two_units = definition.shape == :geographic and other_style.angle_unit != :degree
  is_in_doubt = definition.shape.kinds().has(:grid) and not definition.method.is_familiar
  expect verdicts.size == if in_two_units { 1 } else if is_in_doubt { 2 } else { 3 }
}
