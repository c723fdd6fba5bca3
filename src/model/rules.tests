// A slow, plain model of what a run works out. It shares no code with the program, and mustn't. A
// loop's name is its position in the book.
import ./books { Spelling, Stand, known_height }

// A book, the marks that its spellings are attached to, and the options of its run.
pub data Job { loops: List<List<Stand>>, attached: Map<Spelling, Text>, tolerance: Int, limit: Int }

// Returns the book's names, in the order that they first appear.
pub fn Job.spellings(self) -> List<Spelling> {
  Set.of(@loops.join([]).map(one => one.spelling)).keys().filter(one => one != :unnamed)
}

// `station` is the mark's name, or else the folded spelling, and `name` is what the report calls
// it. A check on a carried height has a `carry`.
pub data Visit {
  station: Text,
  name: Text,
  loop_at: Int,
  line: Int,
  height: Int,
  is_check: Bool,
  carry: Carry?,
}

// A carried height, and the loops that it was carried from.
pub data Carry { height: Int, from: List<Int> }

// `drifts` has what's taken off each stand's height.
pub data Reduced { opening: Int, misclosure: Int, drifts: List<Int>, visits: List<Visit> }

// `height` is what a choice keeps, and `keeps` is the visit that gave it, unless the catalog did.
// `flags` is the loops that the choice flags.
pub data Offer { height: Int? = none, keeps: Visit? = none, flags: List<Int> = [] }

// A station only has `offers`, and one that's `picked`, if its values disagree.
pub data Station { visits: List<Visit>, offers: List<Offer> = [], picked: Offer? = none }

// All that a run works out. `beyond` has the loops that are beyond the limit.
pub data Outcome {
  job: Job,
  carried: Map<Text, Carry>,
  reduced: List<Reduced?>,
  stations: List<Station>,
  beyond: Set<Int>,
  flagged: Set<Int>,
}

// `value_picks` has the answer for each station, in case it's asked about.
pub fn work_out(job: Job, value_picks: [u8]) -> Outcome {
  carried = carry_heights(job)
  reduced = List.filled_by(job.loops.size, loop_at => reduce_loop(job, loop_at, carried))
  groups =
    reduced.filter_map(found => found?.visits).join([]).group_by(visit => visit.station).values()
  stations = List.filled_by(groups.size, at => settle(groups[at], job.tolerance, value_picks[at]))

  var beyond = Set<Int>()
  for loop_at, found in reduced {
    if found is some(one) and one.misclosure.abs() > job.limit { beyond.add(loop_at) }
  }

  flagged = beyond.union(Set.of(stations.filter_map(station => station.picked?.flags).join([])))
  Outcome { job, carried, reduced, stations, beyond, flagged }
}

pub fn Outcome.visits(self) -> List<Visit> { @reduced.filter_map(found => found?.visits).join([]) }

// ## Loops

// Returns none if the loop can't be reduced.
fn reduce_loop(job: Job, loop_at: Int, carried: Map<Text, Carry>) -> Reduced? {
  stands = job.loops[loop_at]
  last = stands[stands.size - 1]
  opening = try mark_height(try job.attached.get(stands[0].spelling), carried)
  misclosure = opening + last.rise - try mark_height(try job.attached.get(last.spelling), carried)
  drifts = stands.map(stand => (2 * misclosure * stand.minute + 47).floor_div(94))

  var visits = List<Visit>()
  for at, Stand { spelling, line, rise, .. } in stands {
    if spelling == :unnamed { continue }
    is_check = at == 0 or at == stands.size - 1
    visits.push(Visit {
      station: job.attached.get(spelling) else spelling.folded,
      name: job.attached.get(spelling) else "{spelling.written} (skipped)",
      loop_at,
      line,
      height: opening + rise - drifts[at],
      is_check,
      carry: if is_check { carried.get(job.attached[spelling]) } else { none },
    })
  }

  Reduced { opening, misclosure, drifts, visits }
}

pub fn mark_height(mark: Str, carried: Map<Text, Carry>) -> Int? {
  known_height(mark) else carried.get(mark)?.height
}

// Every round starts from nothing but the heights so far, and looks at every mark again.
fn carry_heights(job: Job) -> Map<Text, Carry> {
  var carried = Map<Text, Carry>()
  for _ in job.loops {
    var visits = List<Visit>()
    for loop_at in 0..job.loops.size {
      found = reduce_loop(job, loop_at, carried) else continue
      if found.misclosure.abs() <= job.limit { visits.append(found.visits) }
    }

    for mark in job.attached.values() {
      values = visits.filter(visit => visit.station == mark)
      if mark_height(mark, carried) is not none or values.is_empty() { continue }
      if spread_of(values.map(visit => visit.height)) <= job.tolerance {
        carried[mark] = Carry { height: mean_of(values), from: loops_of(values) }
      }
    }
  }

  carried
}

pub fn spread_of(heights: [Int]) -> Int {
  heights.flat_map(a => heights.map(b => a - b)).max() else 0
}

fn mean_of(visits: [Visit]) -> Int {
  visits.sum(visit => visit.height).mul_div(1, visits.size, :half_even) else panic("it's small")
}

pub fn loops_of(visits: [Visit]) -> List<Int> { Set.of(visits.map(visit => visit.loop_at)).keys() }

// ## Stations

fn settle(visits: [Visit], tolerance: Int, pick: u8) -> Station {
  var station = Station { visits }
  if spread_of(station.values()) > tolerance {
    station.offers = station.offers_at(tolerance)
    station.picked = station.offers[pick % station.offers.size]
  }

  station
}

pub fn Station.catalog_height(self) -> Int? { known_height(@visits[0].station) }

// Returns the station's carried height, if a reduced loop is checked on it.
pub fn Station.carry(self) -> Carry? { @visits.filter_map(visit => visit.carry).first() }

// Returns the height that the station keeps if its values agree, unless that's their mean.
pub fn Station.fixed_height(self) -> Int? { @catalog_height() else @carry()?.height }

// Returns the catalog's height, if it's one more of the station's values.
fn Station.extra_value(self) -> Int? {
  if @visits.any(visit => visit.is_check) { none } else { @catalog_height() }
}

pub fn Station.values(self) -> List<Int> {
  var values = @visits.map(visit => visit.height)
  if @extra_value() is some(height) { values.push(height) }
  values
}

pub fn Station.height(self) -> Int? {
  if @picked is some(offer) { return offer.height }
  @fixed_height() else mean_of(@visits)
}

pub fn Station.is_at_carried_height(self) -> Bool {
  @carry() is some(carry) and @height() == carry.height
}

// Returns what should be offered if the station's values disagree.
fn Station.offers_at(self, tolerance: Int) -> List<Offer> {
  var offers = List<Offer>()
  for visit in @visits {
    if offers.any(offer => offer.height == visit.height) { continue }
    is_far = @fixed_height() is some(height) and (visit.height - height).abs() > tolerance
    offers.push(Offer {
      height: visit.height,
      keeps: if visit.height == @fixed_height() {
        @visits.first_where(other => other.height == visit.height and other.is_check)
      } else {
        visit
      },
      flags: loops_of(@visits.filter(other => is_far and other.is_check)),
    })
  }

  if @extra_value() is some(height) and not @visits.any(visit => visit.height == height) {
    offers.push(Offer { height })
  }

  loops = loops_of(@visits)
  for one in loops { offers.push(Offer { flags: [one] }) }
  if loops.size > 1 { offers.push(Offer { flags: loops }) }
  offers
}

// Returns the loops that the station's height comes from, unless it's the catalog's.
pub fn Station.source_loops(self) -> List<Int> {
  if @is_at_carried_height() and @carry() is some(carry) { return carry.from }
  if @picked?.keeps is some(kept) { [kept.loop_at] } else { loops_of(@visits) }
}

// ## What rests on what

// Returns the loops that the checks of these loops were carried from.
fn Outcome.just_under(self, loops: [Int]) -> List<Int> {
  loops
    .filter_map(one => @reduced[one]?.visits)
    .join([])
    .filter_map(visit => visit.carry?.from)
    .join([])
}

// Returns the loops that any of these rest on.
fn Outcome.all_under(self, loops: [Int]) -> List<Int> {
  var under = Set.of(@just_under(loops))
  for _ in @reduced { under.extend(@just_under(under.keys())) }
  under.keys()
}

pub fn Outcome.first_flagged_under(self, loops: [Int]) -> Int? {
  @all_under(loops).filter(one => @flagged.has(one)).min()
}

// Returns the first line that's checked on a carried height, if all such lines are beyond the
// limit.
pub fn Outcome.failed_line(self, station: Station) -> Int? {
  booked = @visits()
  lines = loops_of(station.visits.filter(visit => visit.carry is not none)).filter(loop_at => {
    booked.any(
      other => other.loop_at == loop_at
        and other.is_check
        and other.station != station.visits[0].station
    )
  })

  if lines.all(line => @beyond.has(line)) { lines.min() } else { none }
}

// Returns the name of the first mark in doubt that a station's height stands on.
pub fn Outcome.doubt_under(self, station: Station) -> Text? {
  behind = station.source_loops() + @all_under(station.source_loops())
  for other in @stations {
    is_in_doubt = @failed_line(other) is not none or other.height() is none
    if is_in_doubt and other.visits.any(visit => visit.is_check and behind.has(visit.loop_at)) {
      return other.visits[0].name
    }
  }

  none
}
