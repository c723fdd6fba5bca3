// Compares whole runs of the program with the model, on generated books and answers.
import server/scenarios { CommandResult, read_file, run_command, write_file }
import ../main { on_machine }
import ../whole_runs/helpers { book_header, with_files }
import ./books { Loop, Readings, Spelling, Stand, Stop, close_marks, millimetres, write_loop }
import ./output { single_spaced }
import ./rules { Job, Outcome }

// `name_picks` has the answer for each spelling, and `value_picks` the one for each station.
fn expect_model(
  loops: [Loop],
  tolerance: u8,
  limit: u8,
  name_picks: [u8; 10],
  value_picks: [u8; 8],
) {
  var rows = "", job = Job { loops: [], attached: Map(), tolerance, limit }
  for name, drawn in loops { job.loops.push(write_loop(edit rows, name, drawn)) }
  command = "marks book -t {millimetres(tolerance)} --misclosure {millimetres(limit)}"
  with_files(close_marks, rows, () => {
    name_answers = attach_names(edit job, command, name_picks)
    outcome = rules.work_out(job, value_picks)
    answers = name_answers + value_answers(outcome)

    ran = run_command(command, input: answers)
    expect_questions(ran.stderr, outcome)
    expect_report(ran, outcome)

    (saved, messages) = output.saved(outcome)
    expect run_command("{command} --save-catalog next.csv", input: answers)
      == CommandResult { ..ran, stderr: ran.stderr + messages }
    expect read_file("next.csv") == saved
    expect read_file("marks") == close_marks
  })
}

// Attaches the job's names to their marks, and returns the answers that do the same in a run. The
// order of the marks isn't modelled, so a first run shows what's beside each number.
fn attach_names(edit job: Job, command: Str, name_picks: [u8; 10]) -> Text {
  spellings = job.spellings()
  inexact = spellings.filter(one => one.exact == "")
  answers = inexact.map(one => "{"12345s"[name_picks[Int(one)] % 6..][..1]}\n").join("")
  questions = run_command(command, input: answers).stderr
  for one in spellings {
    if one.exact != "" {
      job.attached[one] = one.exact
      continue
    }

    labels = labels_under(questions, "Which mark is \"{one.written}\"")
    label = labels.get(name_picks[Int(one)] % 6) else continue
    job.attached[one] = label.cut_text(" (").0
  }

  answers
}

// Returns the answers that pick what the model picked.
fn value_answers(outcome: Outcome) -> Text {
  outcome.stations
    .filter_map(station => "{try station.offers.find(try station.picked) + 1}\n")
    .join("")
}

fn expect_questions(stderr: Str, outcome: Outcome) {
  warnings = output.warnings(outcome)
  expect stderr.cut_text("The values for").0.contains(warnings)
  expect stderr.count("is flagged") == warnings.count("\n")
  expect stderr.count("Which mark") == outcome.job.spellings().count(one => one.exact == "")

  disputed = outcome.stations.filter(station => station.picked is not none)
  expect stderr.count("The values for") == disputed.size
  for station in disputed {
    expect labels_under(stderr, output.question(station))
      == station.offers.map(offer => output.label(station, offer))
  }
}

fn expect_report(ran: CommandResult, outcome: Outcome) {
  is_finished = outcome.reduced.all(found => found is not none) and outcome.flagged.is_empty()
  expect ran.exit_code == if is_finished { 0 } else { 1 }

  printed = single_spaced(ran.stdout).filter(line => {
    not ["Names", "Written as ", "Line Time ", "Station"].any(title => line.starts_with(title))
  })

  expect printed == output.report(outcome)
}

// Returns the labels under a question, which have to be numbered in order.
fn labels_under(questions: Str, heading: Str) -> List<Text> {
  expect questions.count(heading) == 1
  rest = questions.cut_text(heading).1 else panic("the heading is there")
  shown = single_spaced(rest.cut_text("\nType ").0)
  List.filled_by(shown.size - 1, at => {
    "{shown[at + 1].strip_prefix("{at + 1} ") else panic("a choice has the wrong number")}"
  })
}

type Check = Spelling where it is :bench | :other_bench | :bench_in_full
type OnBenches = List<(Check, Check, Readings)> where 1 <= it.size <= 4

test "the questions and the report are those of a simple model, whatever is answered" (
  drawn: OnBenches,
  tolerance: u8,
  limit: u8,
  name_picks: [u8; 10],
  value_picks: [u8; 8],
) with scenarios {
  loops = drawn.map(((opening, closing, readings)) => Loop { opening, closing, readings })
  expect_model(loops, tolerance, limit, name_picks, value_picks)
}

// One loop of a job. Its marks are picked by their places in `job_marks`, and its readings are
// small errors. `place` orders the book.
data Link { opening: u8, closing: u8, sighted: u8, errors: [Slip; 3], place: u8 }
type Slip = u8 where it <= 7

const job_marks: [Spelling] = [:bench, :church, :mill, :stile]

// Returns a job whose loops work outward from the bench. Each sights the next mark along, and any
// other. Most are checked on the marks that were sighted before, and a few on one that wasn't.
fn job_of(links: [Link]) -> List<Loop> {
  List.filled_by(links.size, at => {
    link = links[at]
    furthest = min(at, 3)
    opening = max(furthest - link.opening % 2, 0)
    closing = if link.closing % 8 == 7 { 3 } else { link.closing % (furthest + 1) }
    stops: List<Stop> = [
      Stop {
        spelling: job_marks[(opening + 1) % 4],
        minutes: 7,
        sight: link.errors[0],
        backsight: none,
      },
      Stop {
        spelling: job_marks[link.sighted % 4],
        minutes: 7,
        sight: link.errors[1],
        backsight: none,
      },
    ]

    Loop {
      opening: job_marks[opening],
      closing: job_marks[closing],
      readings: Readings { stops, backsight: 0, foresight: link.errors[2] },
    }
  })
}

// Returns the positions of a job's loops, in the order that the book has them.
fn book_order(links: [Link]) -> List<Int> {
  List.filled_by(links.size, at => at).sorted_by(at => links[at].place)
}

test "a job that carries heights is reported as the model has it, whatever is answered" (
  links: [Link; 7],
  tolerance: Slip,
  limit: Slip,
  value_picks: [u8; 8],
) with scenarios {
  job = job_of(links)
  expect_model(book_order(links).map(at => job[at]), tolerance + 2, limit + 4, [0; 10], value_picks)
}

// A loop with one sight. Its marks are picked by their places in `leg_marks`.
data Leg { opening: u8, closing: u8, sighted: u8, has_bad_sight: Bool, has_bad_close: Bool }

const leg_marks: [Spelling] = [:bench, :other_bench, :church, :mill, :stile]

// Three good loops set the temporary marks. Those that follow test them, and may be 20 mm out.
test "heights are saved as the model has it, whichever lines misclose and whatever is answered" (
  setting: [(u8, u8); 3],
  testing: [Leg; 3],
  places: [u8; 6],
  value_picks: [u8; 8],
) with scenarios {
  legs = List.filled_by(3, at => Leg {
    opening: setting[at].0 % u8(at + 2),
    closing: setting[at].1 % u8(at + 2),
    sighted: u8(at + 2),
    has_bad_sight: false,
    has_bad_close: false,
  }) + testing

  job = legs.map(leg => {
    stop = Stop {
      spelling: leg_marks[leg.sighted % 5],
      minutes: 0,
      sight: if leg.has_bad_sight { 200 } else { 0 },
      backsight: none,
    }

    Loop {
      opening: leg_marks[leg.opening % 5],
      closing: leg_marks[leg.closing % 5],
      readings: Readings {
        stops: [stop],
        backsight: 0,
        foresight: if leg.has_bad_close { 200 } else { 0 },
      },
    }
  })

  order = List.filled_by(job.size, at => at).sorted_by(at => places[at])
  expect_model(order.map(at => job[at]), 30, 120, [0; 10], value_picks)
}

// Returns what the report says of each loop's heights, without the lines and lists that follow the
// book's order.
fn heights_by_loop(job: [Loop], order: [Int], options: Str) -> Set<Text> {
  var rows = ""
  for name in order { _ = write_loop(edit rows, name, job[name]) }
  write_file("marks", close_marks)
  write_file("book", book_header + rows)
  ran = run_command("marks book {options}", input: "1\n".repeat(job_marks.size))
  sections = ran.stdout.split_text("\n\n").filter(section => section.starts_with("Loop"))
  expect sections.size == job.size
  Set.of(sections.map(section => {
    single_spaced(section)
      .filter_map(line => {
        if line.starts_with("Loop") { return "{line.cut(',').0}" }
        if line.starts_with("It stands") { return "{line.cut(',').0}" }
        if line[0].is_digit() { "{try line.cut(' ').1}" } else { none }
      })
      .join("\n")
  }))
}

test "the order of the book's loops changes no carried or corrected height" (
  links: [Link; 7],
  tolerance: Slip,
  limit: Slip,
) with scenarios {
  job = job_of(links)
  order = book_order(links)
  options = "-t {millimetres(tolerance + 2)} --misclosure {millimetres(limit + 4)}"
  on_machine(() => {
    heights = heights_by_loop(job, order.sorted(), options)
    expect heights_by_loop(job, order, options) == heights
    expect heights_by_loop(job, order.reversed(), options) == heights
  })
}
