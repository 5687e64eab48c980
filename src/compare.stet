// The rules that decide whether two definitions are equivalent.
import ./aliases { Meaning }
import ./axes
import ./axis_promises { have_exchanged_axes }
import ./ground { Micrometers }
import ./promises { are_interchangeable, are_known_to_differ, numbers_agree }
import ./shift_promises { is_accounted_for }
import ./systems { Axes, Code, Extra, Measure, Name, Part, System, Topic, not_given }

pub type Verdict = equivalent | undecidable | different

// The verdict on one part, with that part as each file gives it.
pub data Finding {
  verdict: Verdict,
  subject: Subject,
  title: Text,
  reason: Text,
  left: Text,
  right: Text,
}

// What a finding is about, as far as that matters for measuring a shift.
pub type Subject = datum | axes(axes.Relation) | numbers(Part) | other

pub data Comparison { verdict: Verdict, findings: List<Finding> }

// A verdict on a part, and the reason for it.
data Ruling { verdict: Verdict, reason: Text }

const only_labels = "names and authority codes are only labels"

fn harmless(reason: Str) -> Ruling { Ruling { verdict: :equivalent, reason } }
fn undecidable(reason: Str) -> Ruling { Ruling { verdict: :undecidable, reason } }
fn different(reason: Str) -> Ruling { Ruling { verdict: :different, reason } }

fn Ruling.about(self, title: Str, left: Str?, right: Str?, subject: Subject = :other) -> Finding {
  Finding {
    verdict: @verdict,
    subject,
    title,
    reason: @reason,
    left: left else not_given,
    right: right else not_given,
  }
}

// A definition is a list of systems, such as a grid and then its heights.
pub fn compare(left: [System], right: [System]) -> Comparison {
  // Swapped axes always make two definitions different.
  claim every at in 0..min(left.size, right.size) {
    if have_exchanged_axes(left[at], right[at]) { result.verdict == :different }
  }

  // No disputed code, unfamiliar datum or projection, turned axis, moved number or uninterpreted
  // difference gets through as equivalent, and nothing else is held against a definition.
  claim (result.verdict == :equivalent) == promises.are_equivalent(left, right)

  // A doubt is never reported as a difference, and never hides one.
  claim (result.verdict == :different) == promises.are_different(left, right)

  claim are_harmless(result.findings) == promises.are_equivalent(left, right)
  claim show_a_swap(result.findings) == axis_promises.have_any_axes_out_of_place(left, right)

  var findings = List<Finding>()
  for at in 0..max(left.size, right.size) {
    invariant are_harmless(findings)
      == (at <= min(left.size, right.size)
        and every i in 0..at { are_interchangeable(left[i], right[i]) })
    invariant show_a_difference(findings)
      == any i in 0..min(at, min(left.size, right.size)) { are_known_to_differ(left[i], right[i]) }
    invariant show_a_swap(findings) == any i in 0..min(at, min(left.size, right.size)) {
      axis_promises.have_axes_out_of_place(left[i], right[i])
    }

    if at < left.size and at < right.size {
      findings += compare_systems(left[at], right[at])
    } else {
      ruling = undecidable("only one definition has this system")
      findings.push(ruling.about("added system", left.get(at)?.source, right.get(at)?.source))
    }
  }

  Comparison { verdict: overall_verdict(findings), findings }
}

spec fn are_harmless(findings: [Finding]) -> Bool {
  every finding in findings { finding.verdict == :equivalent }
}

spec fn show_a_difference(findings: [Finding]) -> Bool {
  any finding in findings { finding.verdict == :different }
}

spec fn show_a_swap(findings: [Finding]) -> Bool {
  any finding in findings { finding.subject == :axes(:swapped) }
}

spec fn fault_the_datums(findings: [Finding]) -> Bool {
  any finding in findings {
    finding.verdict != :equivalent and finding.subject is :datum | :numbers(:wgs84_shift)
  }
}

spec fn fault_only_measured_parts(findings: [Finding]) -> Bool {
  every finding in findings {
    finding.verdict == :equivalent
      or (finding.verdict == :different
        and finding.subject is :numbers(part)
        and part != :wgs84_shift)
  }
}

spec fn have_no_subject(findings: [Finding]) -> Bool {
  every finding in findings { finding.subject == :other }
}

// One part that's known to differ settles the matter, whatever else is in doubt.
fn overall_verdict(findings: [Finding]) -> Verdict {
  claim (result == :different) == show_a_difference(findings)
  claim (result == :equivalent) == are_harmless(findings)

  if findings.any(finding => finding.verdict == :different) { return :different }
  if findings.any(finding => finding.verdict == :undecidable) { return :undecidable }
  :equivalent
}

pub fn compare_systems(left: System, right: System) -> List<Finding> {
  claim if have_exchanged_axes(left, right) { show_a_difference(result) }
  claim are_harmless(result) == are_interchangeable(left, right)
  claim show_a_difference(result) == are_known_to_differ(left, right)
  claim show_a_swap(result) == axis_promises.have_axes_out_of_place(left, right)
  claim if left.kind == right.kind and not promises.may_cross_parallels(left, right) {
    fault_the_datums(result) == not shift_promises.positions_carry_over(left, right)
      and fault_only_measured_parts(result)
        == shift_promises.differ_only_in_measured_parts(left, right)
  }

  if left.kind != right.kind {
    ruling = different("one is {left.kind.name}, and the other is {right.kind.name}")
    return [ruling.about("kind of system", left.source, right.source)]
  }

  named: List<Finding> = [
    judge_datums(left.datum, right.datum)
      .about("datum", left.datum.source, right.datum.source, :datum),
    compare_axes("axes", left.axes, right.axes),
  ]

  compare_names_and_codes(left, right)
    + named
    + compare_projections(left, right)
    + compare_bases(left, right)
    + compare_numbers(left, right)
    + compare_extras(left, right)
    + check_extras_for_unfamiliar_names(left, right)
}

// Codes that agree settle nothing, so they're shown as a part of the name.
fn compare_names_and_codes(left: System, right: System) -> List<Finding> {
  claim are_harmless(result) == promises.codes_agree(left.codes.list, right.codes.list)
  claim not show_a_difference(result)
  claim have_no_subject(result)

  if not codes_disagree(left.codes.list, right.codes.list) {
    return [harmless(only_labels).about("name", left.source, right.source)]
  }

  doubt = undecidable("the codes disagree, and some programs go by the code")
  [
    harmless(only_labels).about("name", left.source_without_codes, right.source_without_codes),
    doubt.about("authority code", left.codes.source, right.codes.source),
  ]
}

// A file may give several codes from one authority, and a program may go by any of them. If any two
// disagree, then one of them disagrees with the other file's last, so not every pair is tried.
fn codes_disagree(left: [Code], right: [Code]) -> Bool {
  claim result == not promises.codes_agree(left, right)

  contradict_last_codes(left, right) or contradict_last_codes(right, left)
}

fn contradict_last_codes(codes: [Code], others: [Code]) -> Bool {
  last_values = Map.of(others, code => (code.authority, code.value))
  codes.any(code => last_values.get(code.authority) is some(value) and value != code.value)
}

// Nothing but the alias list shows that two datums are one. Unrelated datums can share an
// ellipsoid, a shift to WGS 84 and even a name.
fn judge_datums(left: Name, right: Name) -> Ruling {
  match (left.meaning, right.meaning) {
    (:familiar(a), :familiar(b)) if a == b => harmless("these are names for one datum")
    (:familiar(_), :familiar(_)) => different("the alias list has these as separate datums")
    (:familiar(_), _) => undecidable("the second name isn't in the alias list")
    (_, :familiar(_)) => undecidable("the first name isn't in the alias list")
    (:unfamiliar(a), :unfamiliar(b)) if a == b => {
      undecidable("the names match, but they aren't in the alias list, so may not mean one datum")
    }
    else => undecidable("neither has a name that's in the alias list")
  }
}

// Two extras that say the same still may not mean the same, if they name an unfamiliar datum or
// projection.
fn check_extras_for_unfamiliar_names(left: System, right: System) -> List<Finding> {
  claim not show_a_difference(result)
  claim have_no_subject(result)
  claim if promises.share_a_familiar_datum(left, right)
      and promises.projections_match(left, right) {
    are_harmless(result) == promises.name_nothing_unfamiliar(left, right)
  }

  aliases.Kind.all.filter_map(kind => {
    first = unfamiliar_names_in_extras(left, kind)
    second = unfamiliar_names_in_extras(right, kind)
    if first is none and second is none { return none }

    ruling = undecidable("its name isn't in the alias list")
    ruling.about("{kind.name} in a part that isn't interpreted", first, second)
  })
}

// The system's own datum and projection are left out, since they have findings already.
fn unfamiliar_names_in_extras(system: System, kind: aliases.Kind) -> Text? {
  own: Meaning? = match kind {
    :datum => system.datum.meaning
    :projection => system.projection?.meaning
    :parameter => none
  }

  others = system.unfamiliar_names.filter(
    name => name.kind == kind and (own is some(:familiar(_)) or name.meaning != own)
  )

  if others.is_empty() { none } else { others.map(name => name.source).join(",") }
}

fn compare_projections(left: System, right: System) -> List<Finding> {
  claim are_harmless(result) == promises.projections_match(left, right)
  claim show_a_difference(result) == promises.projections_differ(left, right)
  claim have_no_subject(result)

  if left.projection is none and right.projection is none { return [] }

  ruling = judge_projections(left.projection?.meaning, right.projection?.meaning)
  [ruling.about("projection", left.projection?.source, right.projection?.source)]
}

// As with datums, two contractors can give one name to unrelated methods.
fn judge_projections(left: Meaning?, right: Meaning?) -> Ruling {
  (some(:familiar(a)), some(:familiar(b))) =
    (left, right) else return undecidable("the alias list doesn't say whether these are one method")
  if a == b { return harmless("these are names for one method") }
  different("the alias list has these as separate methods")
}

// A base's datum and numbers are kept as its grid's, so this leaves its name, its unit and its
// axes.
fn compare_bases(left: System, right: System) -> List<Finding> {
  claim are_harmless(result) == promises.bases_match(left, right)
  claim show_a_difference(result) == promises.bases_differ(left, right)
  claim show_a_swap(result) == axis_promises.have_base_axes_out_of_place(left, right)
  claim every finding in result { finding.subject is :axes(_) | :other }

  first = left.base else return []
  second = right.base else return []
  unit_ruling = if ground.agree(first.unit.distances, second.unit.distances) {
    harmless("it's the same size")
  } else if left.has_extras() or right.has_extras() {
    undecidable("a part that isn't interpreted may hold an angle, which can't be converted")
  } else {
    harmless("the angles were converted to degrees")
  }

  var findings: List<Finding> = [
    harmless(only_labels).about("name of the geographic base", first.source, second.source),
    unit_ruling.about("unit of angles", first.unit.source, second.unit.source),
  ]

  // Most programs leave these out whatever their order, since no coordinate is given in them.
  if first.axes is some(a) and second.axes is some(b) {
    findings.push(compare_axes("axes of the geographic base", a, b))
  }

  findings
}

fn compare_axes(title: Str, left: Axes, right: Axes) -> Finding {
  relation = axes.relate(left.list, right.list)
  ruling = match relation {
    :same => harmless("they point the same ways, in the same order")
    :unclear => undecidable("neither their directions nor their names show that they match")
    :swapped => different("they are swapped")
    :redirected => different("they point different ways")
    :other_count => different("one system has more of them")
  }

  ruling.about(title, left.source, right.source, :axes(relation))
}

// A cone's standard parallels are paired in whichever order fits better. If each file has just one,
// there's no order to choose.
fn compare_numbers(left: System, right: System) -> List<Finding> {
  claim are_harmless(result) == numbers_agree(left, right)
  claim show_a_difference(result) == promises.numbers_differ(left, right)
  claim every finding in result { finding.subject is :numbers(_) }
  claim if not promises.may_cross_parallels(left, right) {
    fault_the_datums(result) == not promises.part_agrees(:wgs84_shift, left, right, false)
      and fault_only_measured_parts(result)
        == every part: Part { is_accounted_for(part, left, right) }
  }

  in_order = compare_measures(left, right, is_crossed: false)
  has_a_pair = has_both_parallels(left) or has_both_parallels(right)
  if not has_a_pair or not (left.is_conic or right.is_conic) { return in_order }

  crossed = compare_measures(left, right, is_crossed: true)
  if misfit(crossed) < misfit(in_order) { crossed } else { in_order }
}

fn has_both_parallels(system: System) -> Bool {
  system.measures.has(:standard_parallel_1) and system.measures.has(:standard_parallel_2)
}

fn misfit(findings: [Finding]) -> (Int, Int) {
  (
    findings.count(finding => finding.verdict == :different),
    findings.count(finding => finding.verdict == :undecidable),
  )
}

table counterpart(part: Part, is_crossed: Bool) -> Part {
  :standard_parallel_1 | true => :standard_parallel_2
  :standard_parallel_2 | true => :standard_parallel_1
  _                    | _    => part
}

fn compare_measures(left: System, right: System, is_crossed: Bool) -> List<Finding> {
  claim are_harmless(result) == promises.all_parts_agree(left, right, is_crossed)
  claim show_a_difference(result)
    == promises.some_part_differs(left.measures, right.measures, is_crossed)
  claim every finding in result { finding.subject is :numbers(_) }
  claim fault_the_datums(result) == not promises.part_agrees(:wgs84_shift, left, right, false)
  claim if not is_crossed {
    fault_only_measured_parts(result) == every part: Part { is_accounted_for(part, left, right) }
  }

  var findings = List<Finding>()
  for at, part in Part.all {
    invariant are_harmless(findings)
      == every i in 0..at { promises.part_agrees(Part.all[i], left, right, is_crossed) }
    invariant show_a_difference(findings) == any i in 0..at {
      promises.part_differs(Part.all[i], left.measures, right.measures, is_crossed)
    }

    invariant fault_the_datums(findings)
      == (at > Int(Part.wgs84_shift) and not promises.part_agrees(:wgs84_shift, left, right, false))
    invariant if not is_crossed {
      fault_only_measured_parts(findings)
        == every i in 0..at { is_accounted_for(Part.all[i], left, right) }
    }

    first: read Measure? = left.measures.get(part)
    second: read Measure? = right.measures.get(counterpart(part, is_crossed))
    ruling = match (first, second) {
      (some(a), some(b)) => judge_measures(part, a, b)
      (some(only), none) => judge_lone_measure(part, only, left)
      (none, some(only)) => judge_lone_measure(part, only, right)
      (none, none) => continue
    }

    findings.push(ruling.about(part.title, first?.source, second?.source, :numbers(part)))
  }

  findings
}

fn values_agree(part: Part, left: [Micrometers], right: [Micrometers]) -> Bool {
  if part.wraps_around() {
    ground.agree_up_to_turns(left, right)
  } else {
    ground.agree(left, right)
  }
}

fn judge_measures(part: Part, left: Measure, right: Measure) -> Ruling {
  if values_agree(part, left.distances, right.distances) {
    return harmless("the values agree to 0.1 mm on the ground")
  }

  if left.readings().any(a => right.readings().any(b => values_agree(part, a, b))) {
    return undecidable("they agree only if the angle is in degrees, whatever the unit says")
  }

  different("the values differ by more than 0.1 mm on the ground")
}

fn judge_lone_measure(part: Part, only: Measure, giver: System) -> Ruling {
  if giver.neutral_value(part) is some(neutral) and ground.agree(only.distances, neutral) {
    return harmless("only one gives it, with a value that changes nothing")
  }

  undecidable("only one gives it, so the other depends on the program that reads it")
}

fn compare_extras(left: System, right: System) -> List<Finding> {
  claim are_harmless(result) == promises.all_extras_agree(left, right)
  claim not show_a_difference(result)
  claim have_no_subject(result)

  disputed = disputed_topics(left.extras, right.extras)
    .union(disputed_topics(left.compound_extras, right.compound_extras))
  (left_sources, right_sources) = (sources_by_topic(left), sources_by_topic(right))
  topics = Set.of(left_sources.keys() + right_sources.keys())
  prove every extra in left.extras { topics.has(extra.topic) }
  prove every extra in right.extras { topics.has(extra.topic) }
  prove every extra in left.compound_extras { topics.has(extra.topic) }
  prove every extra in right.compound_extras { topics.has(extra.topic) }
  prove every topic in disputed { topics.has(topic) }

  var findings = List<Finding>()
  for topic in topics {
    invariant are_harmless(findings) == every each in disputed { _rest.has(each) }

    ruling = if disputed.has(topic) {
      undecidable("it isn't interpreted, and they don't say the same")
    } else {
      harmless("it isn't interpreted, but both say the same")
    }

    findings.push(ruling.about(topic.title(), left_sources.get(topic), right_sources.get(topic)))
  }

  findings
}

// Returns the topics on which one side says something more often than the other does.
fn disputed_topics(left: [Extra], right: [Extra]) -> Set<Topic> {
  claim every topic: Topic {
    result.has(topic) == any contents: Text {
      promises.copies(left, topic, contents) != promises.copies(right, topic, contents)
    }
  }

  var surplus = Map<(Topic, Text), Int>()
  for at, extra in left {
    invariant every topic: Topic {
      every contents: Text {
        (surplus.get((topic, contents)) else 0) == promises.copies(left[..at], topic, contents)
      }
    }

    surplus.get_or_insert((extra.topic, extra.contents), 0) += 1
  }

  for at, extra in right {
    invariant every topic: Topic {
      every contents: Text {
        (surplus.get((topic, contents)) else 0)
          == promises.copies(left, topic, contents) - promises.copies(right[..at], topic, contents)
      }
    }

    surplus.get_or_insert((extra.topic, extra.contents), 0) -= 1
  }

  var disputed = Set<Topic>()
  for (topic, _), count in surplus {
    if count != 0 { disputed.add(topic) }
  }

  disputed
}

fn sources_by_topic(system: System) -> Map<Topic, Text> {
  var sources = Map<Topic, Text>()
  add_sources(edit sources, system.extras)
  add_sources(edit sources, system.compound_extras)
  sources
}

fn add_sources(edit sources: Map<Topic, Text>, extras: [Extra]) {
  claim every extra in extras { sources.has(extra.topic) }
  claim every topic, _ in old sources { sources.has(topic) }

  for extra in extras {
    edit joined = sources.get_or_insert(extra.topic, "")
    if not joined.is_empty() { joined.push(',') }
    joined.add(extra.source)
  }
}
