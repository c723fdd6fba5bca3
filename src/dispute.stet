// Asks the operator what to do about a station whose values disagree.
import ./display
import ./operator
import ./survey { Occupation }

// The operator keeps one of the station's values, or names the loops that have to be run again.
pub type Decision = keep(Occupation) | rerun(List<Text>)

data Choice { label: Text, decision: Decision }

// Takes all of one station's values, and words that say how far apart they are.
pub fn ask(values: [Occupation], gap: Str) -> Decision {
  require values.size > 0
  claim if succeeds and result is :keep(kept) { values.has(kept) }

  choices = keep_choices(values) + rerun_choices(values)
  operator.say("")
  operator.say("The values for \"{values[0].name}\" differ by {gap}.")
  operator.list(choices.map(choice => choice.label))
  loop {
    answer = operator.ask("Type the number of your choice.")
    if operator.chosen(answer, choices.size) is some(index) { return choices[index].decision }
  }
}

// Equal values share a choice, since a mark that many loops are checked on has many of them.
fn keep_choices(values: [Occupation]) -> List<Choice> {
  values.group_by(one => one.height).map((height, equal) => {
    loops = display.numbered("loop", loops_of(equal))
    lines = display.numbered("line", equal.map(one => "{one.line}"))
    known = if equal.any(one => one.is_check) { ", the catalog's height" } else { "" }
    Choice { label: "Keep {height} m{known} ({loops}; {lines})", decision: :keep(equal[0]) }
  })
}

fn rerun_choices(values: [Occupation]) -> List<Choice> {
  loops = loops_of(values)
  var choices =
    loops.map(name => Choice { label: "Flag loop {name} for re-running", decision: :rerun([name]) })

  if loops.size > 1 {
    choices.push(Choice {
      label: "Flag all {loops.size} loops for re-running",
      decision: :rerun(loops),
    })
  }

  choices
}

// Returns the loops that these values came from, once each.
pub fn loops_of(values: [Occupation]) -> List<Text> {
  Set.of(values.map(one => one.loop_name)).keys()
}
