// All that a run has found, once every question is answered, and what its flags mean for the
// heights. The report and the saved catalog are both made from this.
import ./catalog { Catalog }
import ./display
import ./dispute
import ./flags
import ./lengths { Tolerance }
import ./names { Names }
import ./network { Network }
import ./repeats { Finding }
import ./resting

pub type Results {
  pub readonly catalog: Catalog,
  pub readonly settled: Names,
  pub readonly network: Network,
  pub readonly findings: List<Finding>,  // There's one for each row of the Stations table.
  pub readonly tolerance: Tolerance,
  pub readonly limit: Tolerance,    // This is the limit on a misclosure.
  pub readonly flagged: Set<Text>,  // These are the names of the loops that have to be run again.
  under_loops: List<Size?>,
}
  claim @flagged == flags.flagged_loops(@network.loops, @findings, @limit)
  claim resting.are_first_flagged(@under_loops, @network, @flagged)

pub fn Results.new(
  take catalog: Catalog,
  take settled: Names,
  take network: Network,
  take findings: List<Finding>,
  tolerance: Tolerance,
  limit: Tolerance,
) -> Results {
  flagged = flags.flagged_loops(network.loops, findings, limit)
  under_loops = resting.first_flagged(network, flagged)
  Results { catalog, settled, network, findings, tolerance, limit, flagged, under_loops }
}

// Whether the book is finished with, which is when every loop was reduced and none was flagged.
pub fn Results.is_finished(self) -> Bool {
  @network.loops.all(levelled => levelled.outcome is :reduced(_)) and @flagged.is_empty()
}

// Returns the position of the first flagged loop in the book that the loop at `at` rests on.
pub fn Results.first_flagged_under(self, at: Size) -> Size? { @under_loops[at] }

// The flagged loops that a height comes from, or else the first that it rests on, by name.
pub type FlagNote = from_flagged(List<Text>) | resting_on_flagged(Text)

// The report and the lines about unsaved heights both use these words.
pub fn FlagNote.words(self) -> Text {
  claim match self {
    :from_flagged(_) => result.starts_with("from flagged ")
    :resting_on_flagged(name) => result == "resting on flagged loop {name}"
  }

  match self {
    :from_flagged(loops) => "from flagged {display.numbered("loop", loops)}"
    :resting_on_flagged(name) => "resting on flagged loop {name}"
  }
}

// Returns none if the station's height owes nothing to a flagged loop.
pub fn Results.flag_note(self, finding: Finding) -> FlagNote? {
  claim (result is not none) == @is_under_flag(finding)
  claim (result is some(:from_flagged(_))) == @is_from_flagged(finding)
  claim if result is some(:resting_on_flagged(name)) {
    any first, levelled in @network.loops {
      name == levelled.run.name
        and @rests_on_flagged(finding, first)
        and every other in 0..first { not @rests_on_flagged(finding, other) }
    }
  }

  sights = finding.sources(@network.carried)
  flagged = dispute.loops_of(sights).filter(name => @flagged.has(name))
  if not flagged.is_empty() { return :from_flagged(flagged) }
  first = try resting.under_values(sights, @under_loops)
  :resting_on_flagged(@network.loops[first].run.name)
}

// Whether a station's height comes from a flagged loop, or from one that rests on a flagged loop.
pub spec fn Results.is_under_flag(self, finding: Finding) -> Bool {
  @is_from_flagged(finding)
    or any other in 0..@network.loops.size { @rests_on_flagged(finding, other) }
}

spec fn Results.is_from_flagged(self, finding: Finding) -> Bool {
  any one in finding.sources(@network.carried) {
    one.occupation is some(source) and @flagged.has(source.loop_name)
  }
}

spec fn Results.rests_on_flagged(self, finding: Finding, other: Int) -> Bool {
  resting.rests_on_flagged(other, finding.sources(@network.carried), @network, @flagged)
}
