// Compares whole runs with a model of the program, which works in whole tenths of a millimetre.
import server/scenarios { CommandResult, read_file, run_command, write_file }
import ../main { on_machine }
import ../whole_runs/helpers { book_header, limit_warning, with_files }

// The heights are close, so that a line between the two marks has values that may agree.
const close_marks = "mark,height\nBM 12A,100\nBM 12B,100.003\nChurch Step,\nMill Bridge,\nStile,\n"

table known_height(mark: Str) -> Int? {
  "BM 12A" => 1_000_000
  "BM 12B" => 1_000_030
  else     => none
}

// `exact` is the mark that a spelling matches without a question, if there is one.
table Spelling    | written: Str     | folded: Str    | exact: Str {
  bench           | "bm12a"          | "bm12a"        | "BM 12A"
  other_bench     | "BM 12B"         | "bm12b"        | "BM 12B"
  bench_in_full   | "Benchmark 12 A" | "benchmark12a" | ""
  church          | "CHURCH STEP"    | "churchstep"   | "Church Step"
  church_in_short | "Ch Step"        | "chstep"       | ""
  mill            | "millbridge"     | "millbridge"   | "Mill Bridge"
  stile           | "Stile"          | "stile"        | "Stile"
  peg             | "Peg"            | "peg"          | ""
  spaced_peg      | "P E G"          | "peg"          | ""
  unnamed         | ""               | ""             | ""
}

// A stop with no backsight is an intermediate sight.
data Stop { spelling: Spelling, minutes: Minutes, sight: u8, backsight: u8? }

data Readings { stops: List<Stop>, backsight: u8, foresight: u8 } where stops.size <= 6
data Loop { opening: Spelling, closing: Spelling, readings: Readings }

type Minutes = Int where 0 <= it <= 7
type Check = Spelling where it is :bench | :other_bench | :bench_in_full
type OnBenches = List<(Check, Check, Readings)> where 1 <= it.size <= 4

// One row of the book, with its height above the opening check.
data Stand { spelling: Spelling, line: Int, minute: Int, rise: Int }

// `station` is the mark's name, or else the folded spelling, and `name` is what the report calls
// it. A check on a carried height has a `carry`.
data Visit {
  station: Text,
  name: Text,
  loop_at: Int,
  line: Int,
  height: Int,
  is_check: Bool,
  carry: Carry?,
}

// A carried height, and the loops that it was carried from.
data Carry { height: Int, from: List<Int> }

// `height` is what a choice keeps, and `keeps` is the visit that gave it, unless the catalog did.
// `flags` is the loops that the choice flags.
data Offer { label: Text, height: Int? = none, keeps: Visit? = none, flags: List<Int> = [] }

fn metres(tenths: Int) -> Text { "{tenths / 10_000}.{(tenths % 10_000).zero_pad(4)}" }
fn millimetres(tenths: Int) -> Text { "{tenths / 10}.{tenths % 10}" }

fn signed(tenths: Int) -> Text {
  (if tenths > 0 { "+" } else if tenths < 0 { "-" } else { "" }) + millimetres(tenths.abs())
}

fn single_spaced(text: Str) -> List<Text> {
  text.lines().map(line => line.words().list().join(" ")).filter(line => line != "")
}

// Adds a loop's rows to the book.
fn write_loop(edit rows: Text, name: Int, drawn: Loop) -> List<Stand> {
  first_line = rows.count("\n") + 2
  rows.add("{name},08:00,{drawn.opening.written},{metres(drawn.readings.backsight)},,\n")

  // This goes by rise and fall, where the program goes by the height of the instrument.
  var stands: List<Stand> = [
    Stand { spelling: drawn.opening, line: first_line, minute: 0, rise: 0 },
  ]
  var minute = 0, rise = 0, previous = Int(drawn.readings.backsight)
  for one in drawn.readings.stops {
    minute += one.minutes
    rise += previous - one.sight
    previous = one.backsight else one.sight
    stands.push(Stand { spelling: one.spelling, line: first_line + stands.size, minute, rise })
    sight = metres(one.sight)
    readings = if one.backsight is some(back) { "{metres(back)},,{sight}" } else { ",{sight}," }
    rows.add("{name},08:{minute.zero_pad(2)},{one.spelling.written},{readings}\n")
  }

  // With a length of 47 minutes, no correction falls half way between two tenths.
  rows.add("{name},08:47,{drawn.closing.written},,,{metres(drawn.readings.foresight)}\n")
  rise += previous - drawn.readings.foresight
  stands.push(Stand { spelling: drawn.closing, line: first_line + stands.size, minute: 47, rise })
  stands
}

// Returns the labels under a question, which have to be numbered in order.
fn labels_under(questions: Str, heading: Str) -> List<Text> {
  expect questions.count(heading) == 1
  rest = questions.cut_text(heading).1 else panic("the heading is there")
  shown = single_spaced(rest.cut_text("\nType ").0)
  List.filled_by(shown.size - 1, at => {
    "{shown[at + 1].strip_prefix("{at + 1} ") else panic("a choice has the wrong number")}"
  })
}

data Reduced { misclosure: Int, visits: List<Visit> }

// Adds a loop's rows to the report. Returns none if it can't be reduced.
fn reduce_loop(
  edit report: List<Text>,
  loop_at: Int,
  stands: [Stand],
  attached: Map<Spelling, Text>,
  carried: Map<Text, Carry>,
  limit: Int,
) -> Reduced? {
  last = stands[stands.size - 1]
  opening = try mark_height(try attached.get(stands[0].spelling), carried)
  misclosure = opening + last.rise - try mark_height(try attached.get(last.spelling), carried)
  report.push("Loop {loop_at}: misclosure {signed(misclosure)} mm")
  if misclosure > limit or misclosure < -limit {
    report.push("Its misclosure is beyond the limit of {millimetres(limit)} mm.")
  }

  var visits = List<Visit>()
  for Stand { spelling, line, minute, rise } in stands {
    drift = (2 * misclosure * minute + 47).floor_div(94)
    height = opening + rise - drift
    figures = "{metres(opening + rise)} {signed(drift)} {metres(height)}"
    report.append(single_spaced("{line} 08:{minute.zero_pad(2)} {spelling.written} {figures}"))
    if spelling == :unnamed { continue }
    is_check = line == stands[0].line or line == last.line
    visits.push(Visit {
      station: attached.get(spelling) else spelling.folded,
      name: attached.get(spelling) else "{spelling.written} (skipped)",
      loop_at,
      line,
      height,
      is_check,
      carry: if is_check { carried.get(attached[spelling]) } else { none },
    })
  }

  Reduced { misclosure, visits }
}

fn mark_height(mark: Str, carried: Map<Text, Carry>) -> Int? {
  known_height(mark) else carried.get(mark)?.height
}

fn spread_of(heights: [Int]) -> Int { heights.flat_map(a => heights.map(b => a - b)).max() else 0 }

fn mean_of(visits: [Visit]) -> Int {
  visits.sum(visit => visit.height).mul_div(1, visits.size, :half_even) else panic("it's small")
}

// Every round starts from nothing but the heights so far, and looks at every mark again.
fn carry_heights(
  stands: [List<Stand>],
  attached: Map<Spelling, Text>,
  tolerance: Int,
  limit: Int,
) -> Map<Text, Carry> {
  var carried = Map<Text, Carry>()
  for _ in stands {
    var visits = List<Visit>(), unused = List<Text>()
    for name, booked in stands {
      found = reduce_loop(edit unused, name, booked, attached, carried, limit) else continue
      if found.misclosure.abs() <= limit { visits.append(found.visits) }
    }

    for mark in attached.values() {
      values = visits.filter(visit => visit.station == mark)
      if mark_height(mark, carried) is not none or values.is_empty() { continue }
      if spread_of(values.map(visit => visit.height)) <= tolerance {
        carried[mark] = Carry { height: mean_of(values), from: loops_of(values) }
      }
    }
  }

  carried
}

// Returns why a loop isn't reduced, given the visits of those that are.
fn obstacle_for(
  stands: [Stand],
  attached: Map<Spelling, Text>,
  carried: Map<Text, Carry>,
  visits: [Visit],
) -> Text? {
  for check in [stands[0], stands[stands.size - 1]] {
    place = "\"{check.spelling.written}\" (line {check.line})"
    mark = attached.get(check.spelling) else return "its check on {place} was skipped"
    if mark_height(mark, carried) is not none { continue }
    if visits.any(visit => visit.station == mark) { return "no height can be carried to {place}" }
    return "the catalog has no height for {place}"
  }

  none
}

// Returns a station's carried height, if a reduced loop is checked on it.
fn carry_of(visits: [Visit]) -> Carry? { visits.filter_map(visit => visit.carry).first() }

// Returns the height that a station keeps if its values agree, unless that's their mean.
fn fixed_height(visits: [Visit]) -> Int? {
  known_height(visits[0].station) else carry_of(visits)?.height
}

// Returns the catalog's height for a station, if it's one more of its values.
fn extra_value(visits: [Visit]) -> Int? {
  if visits.any(visit => visit.is_check) { none } else { known_height(visits[0].station) }
}

// Returns what should be offered for a station whose values disagree.
fn offers_for(visits: [Visit], tolerance: Int) -> List<Offer> {
  var offers = List<Offer>()
  for visit in visits {
    if offers.any(offer => offer.height == visit.height) { continue }
    equal = visits.filter(other => other.height == visit.height)
    is_known = visit.height == fixed_height(visits)
    lines = listed("line", equal.map(other => other.line))
    kind = if carry_of(visits) is none { "catalog's" } else { "carried" }
    known: Text = if is_known { ", the {kind} height" } else { "" }
    var label = "Keep {metres(visit.height)} m{known} ({listed("loop", loops_of(equal))}; {lines})"
    is_far = fixed_height(visits) is some(height) and (visit.height - height).abs() > tolerance
    flags = loops_of(visits.filter(other => is_far and other.is_check))
    if not flags.is_empty() { label.add(", and flag {listed("loop", flags)}") }
    offers.push(Offer {
      label,
      flags,
      height: visit.height,
      keeps: if is_known { equal.first_where(other => other.is_check) } else { visit },
    })
  }

  if extra_value(visits) is some(height) and not visits.any(visit => visit.height == height) {
    offers.push(Offer { label: "Keep {metres(height)} m, the catalog's height", height })
  }

  loops = loops_of(visits)
  for one in loops {
    offers.push(Offer { label: "Flag loop {one} for re-running", flags: [one] })
  }

  if loops.size > 1 {
    offers.push(Offer { label: "Flag all {loops.size} loops for re-running", flags: loops })
  }

  offers
}

fn loops_of(visits: [Visit]) -> List<Int> { Set.of(visits.map(visit => visit.loop_at)).keys() }

// Returns a station's height, given the offer that was picked if its values disagree.
fn height_of(visits: [Visit], picked: Offer?) -> Int? {
  if picked is some(offer) { return offer.height }
  fixed_height(visits) else mean_of(visits)
}

fn listed(noun: Str, numbers: [Int]) -> Text {
  shown = numbers.first_items(3).map(one => "{one}").join(", ")
  rest = if numbers.size > 3 { " and {numbers.size - 3} more" } else { "" }
  "{noun}{if numbers.size > 1 { "s" } else { "" }} {shown}{rest}"
}

// Returns the loops that any of these rest on. `stood_on` has the loops that each one's
// checks were carried from.
fn all_under(loops: [Int], stood_on: [List<Int>]) -> List<Int> {
  var under = Set.of(loops.flat_map(one => stood_on[one]))
  for _ in stood_on { under.extend(under.keys().flat_map(one => stood_on[one])) }
  under.keys()
}

fn first_under(loops: [Int], stood_on: [List<Int>], flagged: Set<Int>) -> Int? {
  all_under(loops, stood_on).filter(one => flagged.has(one)).min()
}

// Returns the loops that a station's height comes from, unless it's the catalog's.
fn sources_for(visits: [Visit], picked: Offer?) -> List<Int> {
  if carry_of(visits) is some(carry) and height_of(visits, picked) == carry.height {
    return carry.from
  }

  if picked?.keeps is some(kept) { [kept.loop_at] } else { loops_of(visits) }
}

// Returns how a station was settled, and which flagged loops its height rests on.
fn result_for(visits: [Visit], picked: Offer?, flagged: Set<Int>, stood_on: [List<Int>]) -> Text {
  known = known_height(visits[0].station)
  is_alone = visits.size == 1 and extra_value(visits) is none
  var outcome: Text = if is_alone { "not repeated" } else { "agreed" }
  if picked is some(offer) {
    if offer.height is none { return "re-run {listed("loop", offer.flags)}" }
    kept = offer.keeps else return "kept the catalog's height"
    outcome = "kept line {kept.line}"
  }

  if carry_of(visits) is some(carry) and height_of(visits, picked) == carry.height {
    outcome = if picked is none { "carried" } else { "kept the carried height" }
  }

  sources = sources_for(visits, picked)
  doubted = sources.filter(one => flagged.has(one))
  if height_of(visits, picked) == known { return outcome }
  if not doubted.is_empty() { return "{outcome}, from flagged {listed("loop", doubted)}" }
  first = first_under(sources, stood_on, flagged) else return outcome
  "{outcome}, resting on flagged loop {first}"
}

// Returns the first line that's checked on a carried height, if all such lines are `beyond` the
// limit. `booked` has every station's visits.
fn failed_line(visits: [Visit], booked: [Visit], beyond: Set<Int>) -> Int? {
  lines = loops_of(visits.filter(visit => visit.carry is not none)).filter(loop_at => {
    booked.any(
      other => other.loop_at == loop_at and other.is_check and other.station != visits[0].station
    )
  })

  if lines.all(line => beyond.has(line)) { lines.min() } else { none }
}

// Returns why a station's height is in doubt, or which mark in doubt it stands on.
fn doubt_for(
  visits: [Visit],
  picked: Offer?,
  stations: [(List<Visit>, Offer?)],
  beyond: Set<Int>,
  stood_on: [List<Int>],
) -> Text? {
  booked = stations.flat_map(station => station.0)
  if failed_line(visits, booked, beyond) is some(line) { return "as loop {line} miscloses on it" }
  sources = sources_for(visits, picked)
  behind = sources + all_under(sources, stood_on)
  for (others, answer) in stations {
    is_in_doubt =
      failed_line(others, booked, beyond) is not none or height_of(others, answer) is none
    if is_in_doubt and others.any(other => other.is_check and behind.has(other.loop_at)) {
      return "as it stands on \"{others[0].name}\", which is in doubt"
    }
  }

  none
}

// Returns the catalog for the next book, and the lines that say what was saved.
fn saved_for(
  stations: [(List<Visit>, Offer?)],
  flagged: Set<Int>,
  beyond: Set<Int>,
  stood_on: [List<Int>],
) -> (Text, Text) {
  var saved: Text = close_marks, messages = "", count = 0
  for (visits, picked) in stations {
    name = visits[0].name
    height = height_of(visits, picked) else continue
    if not close_marks.contains("\n{name},\n") { continue }
    result = result_for(visits, picked, flagged, stood_on)
    if result.cut_text(", ").1 is some(note) {
      messages.add("Didn't save the height of \"{name}\", {note}.\n")
    } else if doubt_for(visits, picked, stations, beyond, stood_on) is some(reason) {
      messages.add("Didn't save the height of \"{name}\", {reason}.\n")
    } else {
      saved = saved.replace("\n{name},\n", "\n{name},{metres(height)}\n")
      count += 1
    }
  }

  (saved, "{messages}Saved {count.with_noun("new height")} to next.csv.\n")
}

// `name_picks` has the answer for each spelling, and `value_picks` the one for each station.
fn expect_model(
  loops: [Loop],
  tolerance: u8,
  limit: u8,
  name_picks: [u8; 10],
  value_picks: [u8; 8],
) {
  var rows = "", stands = List<List<Stand>>()
  for name, drawn in loops { stands.push(write_loop(edit rows, name, drawn)) }
  spellings = Set.of(stands.join([]).map(one => one.spelling)).keys().filter(one => one != :unnamed)
  inexact = spellings.filter(one => one.exact == "")
  command = "marks book -t {millimetres(tolerance)} --misclosure {millimetres(limit)}"
  with_files(close_marks, rows, () => {
    // The order of the marks isn't modelled, so a first run shows what's beside each number.
    var answers = inexact.map(one => "{"12345s"[name_picks[Int(one)] % 6..][..1]}\n").join("")
    questions = run_command(command, input: answers).stderr
    var attached = Map<Spelling, Text>(), report = List<Text>()
    for one in spellings {
      if one.exact != "" {
        attached[one] = one.exact
        report.push("{one.written} {one.exact} exact")
        continue
      }

      labels = labels_under(questions, "Which mark is \"{one.written}\"")
      if labels.get(name_picks[Int(one)] % 6) is some(label) {
        attached[one] = label.cut_text(" (").0
        report.push("{one.written} {attached[one]} confirmed")
      } else {
        report.push("{one.written} skipped")
      }
    }

    carried = carry_heights(stands, attached, tolerance, limit)
    var visits = List<Visit>(), is_finished = true, flagged = Set<Int>(), warnings = ""
    for name, booked in stands {
      if reduce_loop(edit report, name, booked, attached, carried, limit) is some(found) {
        visits.append(found.visits)
        if found.misclosure.abs() > limit {
          flagged.add(name)
          warnings.add(limit_warning("{name}", signed(found.misclosure), millimetres(limit)))
        }
      } else {
        report.push("Loop {name}: not reduced, as ")
        is_finished = false
      }
    }

    beyond = flagged  // No question has been answered yet.
    var disputes = List<(Text, List<Offer>)>()
    var stations = List<(List<Visit>, Offer?)>()
    for at, values in visits.group_by(visit => visit.station).values() {
      var compared = values.map(visit => visit.height)
      if extra_value(values) is some(height) { compared.push(height) }
      spread = spread_of(compared)
      var picked: Offer? = none
      if spread > tolerance {
        offers = offers_for(values, tolerance)
        choice = value_picks[at] % offers.size
        answers.add("{choice + 1}\n")
        picked = offers[choice]
        flagged.extend(offers[choice].flags)
        name = values[0].name.trim_suffix(" (skipped)")
        disputes.push(("The values for \"{name}\" differ by {millimetres(spread)} mm", offers))
      }

      heights = [height_of(values, picked), known_height(values[0].station)]
      shown = heights.filter_map(height => height.map(tenths => "{metres(tenths)} ")).join("")
      report.push("{values[0].name} {shown}{compared.size} {millimetres(spread)} ")
      stations.push((values, picked))
    }

    stood_on = List.filled_by(stands.size, name => {
      visits.filter(visit => visit.loop_at == name).filter_map(visit => visit.carry?.from).join([])
    })

    // A loop's table follows the lines about the marks that it's checked on.
    for name, booked in stands {
      table_at = report.find_where(row => row.starts_with("{booked[0].line} 08:00 ")) else continue
      checks = [booked[0], booked[booked.size - 1]]
      checked = Set.of(checks.map(check => attached[check.spelling]))
      var lines = List<Text>()
      for mark in checked {
        is_rejected = stations.any(((values, picked)) => {
          values[0].station == mark
            and picked is some(offer)
            and offer.height is not none
            and offer.flags.has(name)
        })

        kind = if carried.has(mark) { "carried" } else { "catalog" }
        if is_rejected {
          lines.push("It was checked on \"{mark}\", whose {kind} height wasn't kept.")
        }
      }

      for mark in checked {
        carry = carried.get(mark) else continue
        from = listed("loop", carry.from)
        lines.push("It stands on \"{mark}\" at {metres(carry.height)} m, carried from {from}.")
      }

      if first_under([name], stood_on, flagged) is some(first) {
        lines.push("It rests on flagged loop {first}.")
      }

      for at, line in lines { report.insert(table_at + at, line) }
    }

    ran = run_command(command, input: answers)
    expect ran.exit_code == if is_finished and flagged.is_empty() { 0 } else { 1 }
    expect ran.stderr.cut_text("The values for").0.contains(warnings)
    expect ran.stderr.count("is flagged") == warnings.count("\n")
    expect ran.stderr.count("Which mark") == inexact.size
    expect ran.stderr.count("The values for") == disputes.size
    for (heading, offers) in disputes {
      expect labels_under(ran.stderr, heading) == offers.map(offer => offer.label)
    }

    printed = single_spaced(ran.stdout).filter(line => {
      not ["Names", "Written as ", "Line Time ", "Station"].any(title => line.starts_with(title))
    })

    expect printed.size == report.size
    for at, row in report { expect printed[at].starts_with(row) }
    for at, (values, picked) in stations {
      row = report.size - stations.size + at
      expect printed[row] == report[row] + result_for(values, picked, flagged, stood_on)
    }

    for name, booked in stands {
      if obstacle_for(booked, attached, carried, visits) is some(reason) {
        expect printed.has("Loop {name}: not reduced, as {reason}")
      }

      expect printed.any(line => line.starts_with("Loop {name}:") and line.contains("FLAGGED"))
        == flagged.has(name)
    }

    (saved, messages) = saved_for(stations, flagged, beyond, stood_on)
    expect run_command("{command} --save-catalog next.csv", input: answers)
      == CommandResult { ..ran, stderr: ran.stderr + messages }
    expect read_file("next.csv") == saved
    expect read_file("marks") == close_marks
  })
}

test "the questions and the report are those of a simple model, whatever is answered" (
  drawn: OnBenches,
  tolerance: u8,
  limit: u8,
  name_picks: [u8; 10],
  value_picks: [u8; 8],
) with scenarios {
  loops = drawn.map(((opening, closing, readings)) => Loop { opening, closing, readings })
  expect_model(loops, tolerance, limit, name_picks, value_picks)
}

// One loop of a job. Its marks are picked by their places in `job_marks`, and its readings are
// small errors. `place` orders the book.
data Link { opening: u8, closing: u8, sighted: u8, errors: [Slip; 3], place: u8 }
type Slip = u8 where it <= 7

const job_marks: [Spelling] = [:bench, :church, :mill, :stile]

// Returns a job whose loops work outward from the bench. Each sights the next mark along, and any
// other. Most are checked on the marks that were sighted before, and a few on one that wasn't.
fn job_of(links: [Link]) -> List<Loop> {
  List.filled_by(links.size, at => {
    link = links[at]
    furthest = min(at, 3)
    opening = max(furthest - link.opening % 2, 0)
    closing = if link.closing % 8 == 7 { 3 } else { link.closing % (furthest + 1) }
    stops: List<Stop> = [
      Stop {
        spelling: job_marks[(opening + 1) % 4],
        minutes: 7,
        sight: link.errors[0],
        backsight: none,
      },
      Stop {
        spelling: job_marks[link.sighted % 4],
        minutes: 7,
        sight: link.errors[1],
        backsight: none,
      },
    ]

    Loop {
      opening: job_marks[opening],
      closing: job_marks[closing],
      readings: Readings { stops, backsight: 0, foresight: link.errors[2] },
    }
  })
}

// Returns the positions of a job's loops, in the order that the book has them.
fn book_order(links: [Link]) -> List<Int> {
  List.filled_by(links.size, at => at).sorted_by(at => links[at].place)
}

test "a job that carries heights is reported as the model has it, whatever is answered" (
  links: [Link; 7],
  tolerance: Slip,
  limit: Slip,
  value_picks: [u8; 8],
) with scenarios {
  job = job_of(links)
  expect_model(book_order(links).map(at => job[at]), tolerance + 2, limit + 4, [0; 10], value_picks)
}

// A loop with one sight. Its marks are picked by their places in `leg_marks`.
data Leg { opening: u8, closing: u8, sighted: u8, has_bad_sight: Bool, has_bad_close: Bool }

const leg_marks: [Spelling] = [:bench, :other_bench, :church, :mill, :stile]

// Three good loops set the temporary marks. Those that follow test them, and may be 20 mm out.
test "heights are saved as the model has it, whichever lines misclose and whatever is answered" (
  setting: [(u8, u8); 3],
  testing: [Leg; 3],
  places: [u8; 6],
  value_picks: [u8; 8],
) with scenarios {
  legs = List.filled_by(3, at => Leg {
    opening: setting[at].0 % u8(at + 2),
    closing: setting[at].1 % u8(at + 2),
    sighted: u8(at + 2),
    has_bad_sight: false,
    has_bad_close: false,
  }) + testing

  job = legs.map(leg => {
    stop = Stop {
      spelling: leg_marks[leg.sighted % 5],
      minutes: 0,
      sight: if leg.has_bad_sight { 200 } else { 0 },
      backsight: none,
    }

    Loop {
      opening: leg_marks[leg.opening % 5],
      closing: leg_marks[leg.closing % 5],
      readings: Readings {
        stops: [stop],
        backsight: 0,
        foresight: if leg.has_bad_close { 200 } else { 0 },
      },
    }
  })

  order = List.filled_by(job.size, at => at).sorted_by(at => places[at])
  expect_model(order.map(at => job[at]), 30, 120, [0; 10], value_picks)
}

// Returns what the report says of each loop's heights, without the lines and lists that follow the
// book's order.
fn heights_by_loop(job: [Loop], order: [Int], options: Str) -> Set<Text> {
  var rows = ""
  for name in order { _ = write_loop(edit rows, name, job[name]) }
  write_file("marks", close_marks)
  write_file("book", book_header + rows)
  ran = run_command("marks book {options}", input: "1\n".repeat(job_marks.size))
  sections = ran.stdout.split_text("\n\n").filter(section => section.starts_with("Loop"))
  expect sections.size == job.size
  Set.of(sections.map(section => {
    single_spaced(section)
      .filter_map(line => {
        if line.starts_with("Loop") { return "{line.cut(',').0}" }
        if line.starts_with("It stands") { return "{line.cut(',').0}" }
        if line[0].is_digit() { "{try line.cut(' ').1}" } else { none }
      })
      .join("\n")
  }))
}

test "the order of the book's loops changes no carried or corrected height" (
  links: [Link; 7],
  tolerance: Slip,
  limit: Slip,
) with scenarios {
  job = job_of(links)
  order = book_order(links)
  options = "-t {millimetres(tolerance + 2)} --misclosure {millimetres(limit + 4)}"
  on_machine(() => {
    heights = heights_by_loop(job, order.sorted(), options)
    expect heights_by_loop(job, order, options) == heights
    expect heights_by_loop(job, order.reversed(), options) == heights
  })
}
