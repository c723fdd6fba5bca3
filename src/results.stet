// All that a run has found, once every question is answered, and what its flags mean for the
// heights. The report and the saved catalog are both made from this.
import ./catalog { Catalog }
import ./display
import ./dispute
import ./flags
import ./lengths { Tolerance }
import ./names { Names }
import ./network { Network }
import ./repeats { Finding }
import ./resting { Trace }

pub type Results {
  pub readonly catalog: Catalog,
  pub readonly settled: Names,
  pub readonly network: Network,
  pub readonly findings: List<Finding>,  // There's one for each row of the Stations table.
  pub readonly tolerance: Tolerance,
  pub readonly limit: Tolerance,    // This is the limit on a misclosure.
  pub readonly flagged: Set<Text>,  // These are the names of the loops that have to be run again.
  flag_trace: Trace,                // A flagged loop's fault is its own position in the book.
}
  claim @flagged == flags.flagged_loops(@network.loops, @findings, @limit)
  claim @flag_trace.is_right_for(@network) and every at, levelled in @network.loops {
    @flag_trace.own[at] == if @flagged.has(levelled.run.name) { some(at) } else { none }
  }

pub fn Results.new(
  take catalog: Catalog,
  take settled: Names,
  take network: Network,
  take findings: List<Finding>,
  tolerance: Tolerance,
  limit: Tolerance,
) -> Results {
  flagged = flags.flagged_loops(network.loops, findings, limit)
  own: List<Size?> = List.filled_by(network.loops.size, at => {
    if flagged.has(network.loops[at].run.name) { some(at) } else { none }
  })

  flag_trace = resting.follow(network, own)
  Results { catalog, settled, network, findings, tolerance, limit, flagged, flag_trace }
}

// Whether the book is finished with, which is when every loop was reduced and none was flagged.
pub fn Results.is_finished(self) -> Bool {
  @network.loops.all(levelled => levelled.outcome is :reduced(_)) and @flagged.is_empty()
}

// Returns the position of the first flagged loop in the book that the loop at `at` rests on.
pub fn Results.first_flagged_under(self, at: Size) -> Size? {
  require at < @network.loops.size
  claim if result is some(first) {
    @has_flag_at(first) and resting.rests_on(@network, @network.loops[at], first)
  }

  claim every other in 0..@network.loops.size {
    if @has_flag_at(other) and resting.rests_on(@network, @network.loops[at], other) {
      result is some(first) and first <= other
    }
  }

  @flag_trace.inherited[at]
}

spec fn Results.has_flag_at(self, at: Int) -> Bool {
  @network.loops.get(at) is some(levelled) and @flagged.has(levelled.run.name)
}

// The flagged loops that a height comes from, or else the first that it rests on, by name.
pub type FlagNote = from_flagged(List<Text>) | resting_on_flagged(Text)

// The report and the lines about unsaved heights both use these words.
pub fn FlagNote.words(self) -> Text {
  claim match self {
    :from_flagged(_) => result.starts_with("from flagged ")
    :resting_on_flagged(name) => result == "resting on flagged loop {name}"
  }

  match self {
    :from_flagged(loops) => "from flagged {display.numbered("loop", loops)}"
    :resting_on_flagged(name) => "resting on flagged loop {name}"
  }
}

// Returns none if the station's height owes nothing to a flagged loop.
pub fn Results.flag_note(self, finding: Finding) -> FlagNote? {
  claim (result is not none) == @is_under_flag(finding)
  claim (result is some(:from_flagged(_))) == @is_from_flagged(finding)
  claim if result is some(:resting_on_flagged(name)) {
    any first, levelled in @network.loops {
      name == levelled.run.name
        and @rests_on_flagged(finding, first)
        and every other in 0..first { not @rests_on_flagged(finding, other) }
    }
  }

  sights = finding.sources(@network.carried)
  flagged = dispute.loops_of(sights).filter(name => @flagged.has(name))
  if not flagged.is_empty() { return :from_flagged(flagged) }
  first = try @flag_trace.inherited_by_sights(sights)
  :resting_on_flagged(@network.loops[first].run.name)
}

// Whether a station's height comes from a flagged loop, or from one that rests on a flagged loop.
pub spec fn Results.is_under_flag(self, finding: Finding) -> Bool {
  @is_from_flagged(finding)
    or any other in 0..@network.loops.size { @rests_on_flagged(finding, other) }
}

spec fn Results.is_from_flagged(self, finding: Finding) -> Bool {
  any one in finding.sources(@network.carried) {
    one.occupation is some(source) and @flagged.has(source.loop_name)
  }
}

// Whether the loop at `other` is flagged, and a loop that the station's height comes from rests on
// it.
spec fn Results.rests_on_flagged(self, finding: Finding, other: Int) -> Bool {
  @has_flag_at(other) and any one in finding.sources(@network.carried) {
    one.occupation is some(source)
      and @network.loops.get(source.loop_at) is some(levelled)
      and resting.rests_on(@network, levelled, other)
  }
}
