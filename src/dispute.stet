// Asks the operator what to do about a station whose values disagree.
import ./display
import ./lengths { Tolerance }
import ./operator
import ./survey { Value }

// The operator keeps one of the station's values, or names the loops that have to be run again. To
// `overrule` a check is to keep a value and flag the loops that were checked on the station.
pub type Decision = keep(Value) | overrule(Value) | rerun(List<Text>)

data Choice { label: Text, decision: Decision }

// Takes all of one station's values, and words that say how far apart they are.
pub fn ask(values: [Value], gap: Str, tolerance: Tolerance) -> Decision {
  require values.size > 0
  claim if succeeds and result is :keep(kept) | :overrule(kept) {
    values.has(kept) and (result is :overrule(_)) == contradicts_check(kept, values, tolerance)
  }

  // The harm would be a known height being put down to a loop that only saw the same.
  claim if succeeds and result is :keep(kept) | :overrule(kept) {
    kept.is_known() == equals_a_known_value(kept, values)
  }

  claim if succeeds and result is :rerun(loops) { loops.size > 0 }

  // There's one list, which is shown before any answer is read. It offers every value and every
  // loop, under the station's name.
  claim operator.list.calls.size <= 1
  claim before operator.ask(_) { operator.list called }
  claim before operator.list(labels) {
    every one in values {
      labels.any(label => is_keep_label(label, one))
        and if one.occupation is some(source) {
          labels.has("Flag loop {source.loop_name} for re-running")
        }
    }
  }

  claim before operator.list(_) {
    last operator.say(line) returned _
      and line == "The values for \"{values[0].name}\" differ by {gap}."
  }

  claim if succeeds {
    any label: Text {
      operator.was_picked(label) and is_label_for(label, result, values)
    }
  }

  choices = keep_choices(values, tolerance) + rerun_choices(values)
  operator.say("")
  operator.say("The values for \"{values[0].name}\" differ by {gap}.")
  operator.list(choices.map(choice => choice.label))
  loop {
    answer = operator.ask("Type the number of your choice.")
    if operator.chosen(answer, choices.size) is some(index) { return choices[index].decision }
  }
}

// Whether a decision does just what its label says.
spec fn is_label_for(label: Str, decision: Decision, values: [Value]) -> Bool {
  match decision {
    :keep(kept) => is_keep_label(label, kept) and label == offer_of(kept, values)
    :overrule(kept) => is_keep_label(label, kept)
      and label
        == "{offer_of(kept, values)}, and flag {display.numbered("loop", checked_loops(values))}"
    :rerun([name]) =>
      label == "Flag loop {name} for re-running" and values.any(one => is_from(one, name))
    :rerun(loops) =>
      label == "Flag all {loops.size} loops for re-running" and are_loops_of(loops, values)
  }
}

spec fn is_keep_label(label: Str, one: Value) -> Bool { label.starts_with("Keep {one.height} m") }

spec fn offer_of(kept: Value, values: [Value]) -> Text {
  keep_label(kept, values.filter(one => one.height == kept.height))
}

// Whether a value is beyond tolerance of the height that the station's checks stand on.
pub spec fn contradicts_check(kept: Value, values: [Value], tolerance: Tolerance) -> Bool {
  values.first_where(one => one.is_check()) is some(check)
    and not -tolerance.units <= kept.height.units - check.height.units <= tolerance.units
}

spec fn equals_a_known_value(kept: Value, values: [Value]) -> Bool {
  values.any(one => one.is_known() and one.height == kept.height)
}

spec fn is_from(one: Value, name: Str) -> Bool {
  one.occupation is some(source) and source.loop_name == name
}

spec fn are_loops_of(loops: [Text], values: [Value]) -> Bool {
  loops.all_distinct(name => name)
    and (every one in values {
      if one.occupation is some(source) { loops.has(source.loop_name) }
    })
    and loops.all(name => values.any(one => is_from(one, name)))
}

// Equal values share a choice, since a mark that many loops are checked on has many of them.
fn keep_choices(values: [Value], tolerance: Tolerance) -> List<Choice> {
  claim every choice in result {
    choice.decision is :keep(kept) | :overrule(kept)
      and values.has(kept)
      and is_label_for(choice.label, choice.decision, values)
      and kept.is_known() == equals_a_known_value(kept, values)
      and (choice.decision is :overrule(_)) == contradicts_check(kept, values, tolerance)
  }

  claim every one in values { result.any(choice => is_keep_label(choice.label, one)) }

  checked_at = values.first_where(one => one.is_check())?.height
  at_stake = display.numbered("loop", checked_loops(values))
  values.group_by(one => one.height).map((height, equal) => {
    kept = equal.first_where(one => one.is_known()) else equal[0]
    label = keep_label(kept, equal)
    if checked_at is some(known) and (height - known).units.abs() > tolerance.units {
      Choice { label: "{label}, and flag {at_stake}", decision: :overrule(kept) }
    } else {
      Choice { label, decision: :keep(kept) }
    }
  })
}

fn keep_label(kept: Value, equal: [Value]) -> Text {
  claim is_keep_label(result, kept)

  known = if kept.is_carried() {
    ", the carried height"
  } else if kept.is_known() {
    ", the catalog's height"
  } else {
    ""
  }

  "Keep {kept.height} m{known}{loops_and_lines(equal)}"
}

// Returns the loops and lines that these values came from, in brackets, if any is from the book.
fn loops_and_lines(values: [Value]) -> Text {
  lines = values.filter_map(one => one.occupation.map(source => "{source.line}"))
  if lines.is_empty() { return "" }
  " ({display.numbered("loop", loops_of(values))}; {display.numbered("line", lines)})"
}

fn rerun_choices(values: [Value]) -> List<Choice> {
  claim every choice in result {
    choice.decision is :rerun(loops)
      and loops.size > 0
      and is_label_for(choice.label, choice.decision, values)
  }

  claim every one in values {
    if one.occupation is some(source) {
      result.any(choice => choice.label == "Flag loop {source.loop_name} for re-running")
    }
  }

  loops = loops_of(values)
  var choices =
    loops.map(name => Choice { label: "Flag loop {name} for re-running", decision: :rerun([name]) })

  if loops.size > 1 {
    choices.push(Choice {
      label: "Flag all {loops.size} loops for re-running",
      decision: :rerun(loops),
    })
  }

  choices
}

// Returns the loops that these values came from, once each.
pub fn loops_of(values: [Value]) -> List<Text> {
  claim are_loops_of(result, values)

  Set.of(values.filter_map(one => one.occupation?.loop_name)).keys()
}

// Returns the loops that open or close on the station that has these values.
pub fn checked_loops(values: [Value]) -> List<Text> {
  claim every name: Text { result.has(name) == is_checked_by(values, name) }
  claim (result.size > 0) == values.any(one => one.is_check())

  loops_of(values.filter(one => one.is_check()))
}

pub spec fn is_checked_by(values: [Value], name: Str) -> Bool {
  any one in values { one.is_check() and is_from(one, name) }
}
