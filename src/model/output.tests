// What the model says that a run prints and saves. A table's cells have single spaces between them.
import ../whole_runs/helpers { limit_warning }
import ./books { Stand, close_marks, metres, millimetres }
import ./rules { Offer, Outcome, Reduced, Station, loops_of, mark_height, spread_of }

fn signed(tenths: Int) -> Text {
  (if tenths > 0 { "+" } else if tenths < 0 { "-" } else { "" }) + millimetres(tenths.abs())
}

fn listed(noun: Str, numbers: [Int]) -> Text {
  shown = numbers.first_items(3).map(one => "{one}").join(", ")
  rest = if numbers.size > 3 { " and {numbers.size - 3} more" } else { "" }
  "{noun}{if numbers.size > 1 { "s" } else { "" }} {shown}{rest}"
}

pub fn single_spaced(text: Str) -> List<Text> {
  text.lines().map(line => line.words().list().join(" ")).filter(line => line != "")
}

// ## Standard error

pub fn warnings(outcome: Outcome) -> Text {
  var lines = ""
  for loop_at, reduced in outcome.reduced {
    if outcome.beyond.has(loop_at) and reduced is some(found) {
      lines.add(
        limit_warning("{loop_at}", signed(found.misclosure), millimetres(outcome.job.limit))
      )
    }
  }

  lines
}

// Returns how the question about a station begins.
pub fn question(station: Station) -> Text {
  name = station.visits[0].name.trim_suffix(" (skipped)")
  "The values for \"{name}\" differ by {millimetres(spread_of(station.values()))} mm"
}

pub fn label(station: Station, offer: Offer) -> Text {
  height = offer.height else {
    if offer.flags is [only] { return "Flag loop {only} for re-running" }
    return "Flag all {offer.flags.size} loops for re-running"
  }

  var words = "Keep {metres(height)} m"
  if height == station.fixed_height() {
    words.add(
      if station.carry() is none { ", the catalog's height" } else { ", the carried height" }
    )
  }

  equal = station.visits.filter(visit => visit.height == height)
  if not equal.is_empty() {
    words.add(
      " ({listed("loop", loops_of(equal))}; {listed("line", equal.map(visit => visit.line))})"
    )
  }

  if not offer.flags.is_empty() { words.add(", and flag {listed("loop", offer.flags)}") }
  words
}

// ## The report

// Returns the report's lines, without the empty ones and the titles of its tables.
pub fn report(outcome: Outcome) -> List<Text> {
  var lines = List<Text>()
  for one in outcome.job.spellings() {
    lines.push(
      if outcome.job.attached.get(one) is some(mark) {
        "{one.written} {mark} {if one.exact == "" { "confirmed" } else { "exact" }}"
      } else {
        "{one.written} skipped"
      }
    )
  }

  for loop_at in 0..outcome.job.loops.size { lines.append(loop_section(outcome, loop_at)) }
  lines + outcome.stations.map(station => station_line(outcome, station))
}

fn loop_section(outcome: Outcome, loop_at: Int) -> List<Text> {
  stands = outcome.job.loops[loop_at]
  found = outcome.reduced[loop_at]
    else return ["Loop {loop_at}: not reduced, as {obstacle(outcome, stands)}"]

  flag = if outcome.flagged.has(loop_at) { ", FLAGGED for re-running" } else { "" }
  heading: List<Text> = ["Loop {loop_at}: misclosure {signed(found.misclosure)} mm{flag}"]
  heading + lines_under_heading(outcome, loop_at) + loop_table(stands, found)
}

fn checks_of(stands: [Stand]) -> [Stand; 2] { [stands[0], stands[stands.size - 1]] }

fn obstacle(outcome: Outcome, stands: [Stand]) -> Text {
  for check in checks_of(stands) {
    place = "\"{check.spelling.written}\" (line {check.line})"
    mark = outcome.job.attached.get(check.spelling) else return "its check on {place} was skipped"
    if mark_height(mark, outcome.carried) is not none { continue }
    if outcome.visits().any(visit => visit.station == mark) {
      return "no height can be carried to {place}"
    }

    return "the catalog has no height for {place}"
  }

  panic("a loop that isn't reduced has a check with no height")
}

fn lines_under_heading(outcome: Outcome, loop_at: Int) -> List<Text> {
  var lines = List<Text>()
  if outcome.beyond.has(loop_at) {
    lines.push("Its misclosure is beyond the limit of {millimetres(outcome.job.limit)} mm.")
  }

  checks = checks_of(outcome.job.loops[loop_at])
  checked = Set.of(checks.map(check => outcome.job.attached[check.spelling]))
  for mark in checked {
    is_rejected = outcome.stations.any(station => {
      station.visits[0].station == mark
        and station.picked is some(offer)
        and offer.height is not none
        and offer.flags.has(loop_at)
    })

    kind = if outcome.carried.has(mark) { "carried" } else { "catalog" }
    if is_rejected {
      lines.push("It was checked on \"{mark}\", whose {kind} height wasn't kept.")
    }
  }

  for mark in checked {
    carry = outcome.carried.get(mark) else continue
    from = listed("loop", carry.from)
    lines.push("It stands on \"{mark}\" at {metres(carry.height)} m, carried from {from}.")
  }

  if outcome.first_flagged_under([loop_at]) is some(first) {
    lines.push("It rests on flagged loop {first}.")
  }

  lines
}

fn loop_table(stands: [Stand], found: Reduced) -> List<Text> {
  var rows = ""
  for at, Stand { spelling, line, minute, rise } in stands {
    (height, drift) = (found.opening + rise, found.drifts[at])
    figures = "{metres(height)} {signed(drift)} {metres(height - drift)}"
    rows.add("{line} 08:{minute.zero_pad(2)} {spelling.written} {figures}\n")
  }

  single_spaced(rows)
}

fn station_line(outcome: Outcome, station: Station) -> Text {
  heights = [station.height(), station.catalog_height()]
  shown = heights.filter_map(height => height.map(tenths => "{metres(tenths)} ")).join("")
  values = station.values()
  note = flag_note(outcome, station).map(words => ", {words}") else ""
  "{station.visits[0].name} {shown}{values.size} {millimetres(spread_of(values))} {how_settled(station)}{note}"
}

fn how_settled(station: Station) -> Text {
  offer = station.picked else {
    if station.is_at_carried_height() { return "carried" }
    return if station.values().size == 1 { "not repeated" } else { "agreed" }
  }

  if offer.height is none { return "re-run {listed("loop", offer.flags)}" }
  kept = offer.keeps else return "kept the catalog's height"
  if station.is_at_carried_height() { "kept the carried height" } else { "kept line {kept.line}" }
}

// Returns which flagged loops a station's height comes from, or else rests on.
fn flag_note(outcome: Outcome, station: Station) -> Text? {
  if station.height() is none or station.height() == station.catalog_height() { return none }
  flagged = station.source_loops().filter(one => outcome.flagged.has(one))
  if not flagged.is_empty() { return "from flagged {listed("loop", flagged)}" }
  "resting on flagged loop {try outcome.first_flagged_under(station.source_loops())}"
}

// ## Saving

// Returns the catalog for the next book, and the lines that say what was saved.
pub fn saved(outcome: Outcome) -> (Text, Text) {
  var marks: Text = close_marks, messages = "", count = 0
  for station in outcome.stations {
    name = station.visits[0].name
    height = station.height() else continue
    if not close_marks.contains("\n{name},\n") { continue }
    if why_unsaved(outcome, station) is some(reason) {
      messages.add("Didn't save the height of \"{name}\", {reason}.\n")
    } else {
      marks = marks.replace("\n{name},\n", "\n{name},{metres(height)}\n")
      count += 1
    }
  }

  (marks, "{messages}Saved {count.with_noun("new height")} to next.csv.\n")
}

fn why_unsaved(outcome: Outcome, station: Station) -> Text? {
  if flag_note(outcome, station) is some(note) { return note }
  if outcome.failed_line(station) is some(line) { return "as loop {line} miscloses on it" }
  "as it stands on \"{try outcome.doubt_under(station)}\", which is in doubt"
}
