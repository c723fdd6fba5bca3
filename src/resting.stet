// Follows carried heights back, to find the loops that others rest on, and the faults that they
// pass on.
import ./network { Network, rank }
import ./survey { Levelled, Station, Value }

// Whether a mark's height was carried from the loop at `other`, or from one that rests on it.
spec fn comes_from(network: Network, mark: Station, other: Int) -> Bool {
  decreases rank(network.carried, mark)

  carried = network.carried.get(mark) else return false
  any one in carried.values {
    one.occupation is some(source)
      and (source.loop_at == other or any below in network.loops[source.loop_at].stands_on {
        comes_from(network, below, other)
      })
  }
}

// Whether a loop rests on the one at `other`, however far back.
pub spec fn rests_on(network: Network, levelled: Levelled, other: Int) -> Bool {
  any mark in levelled.stands_on { comes_from(network, mark, other) }
}

// Whether a value is from the loop at `other`, or from one that rests on it.
pub spec fn owes(one: Value, other: Int, network: Network) -> Bool {
  one.occupation is some(source)
    and (source.loop_at == other
      or network.loops.get(source.loop_at) is some(levelled) and rests_on(network, levelled, other))
}

pub proof fn no_loop_rests_on_itself(network: Network) {
  claim every at, levelled in network.loops { not rests_on(network, levelled, at) } by {
    stands_lower(network, at, network.carried.size + 1)
  }
}

// A loop only stands on marks that were carried before any height that comes from it.
proof fn stands_lower(network: Network, at: Int, limit: Int) {
  decreases limit
  require 0 <= at < network.loops.size
  claim every mark: Station {
    if rank(network.carried, mark) < limit and comes_from(network, mark, at) {
      every below in network.loops[at].stands_on {
        rank(network.carried, below) < rank(network.carried, mark)
      }
    }
  }

  if limit > 0 { stands_lower(network, at, limit - 1) }
}

// What's wrong with a loop, as the position of the thing to blame. If a loop rests on several
// faults, it inherits the least, which is the first in that list. Two kinds are followed, each on
// its own:
// - A flag is blamed on the flagged loop, so the position is in the book's list of loops.
// - A check on a mark in doubt is blamed on that mark, so the position is in the Stations table.
pub type Fault = Size

// For each loop, its own fault, and the least of those of the loops that it rests on.
pub type Trace { pub readonly own: List<Fault?>, pub readonly inherited: List<Fault?> }

// Follows the loops' own faults to all the loops that rest on them.
pub fn follow(network: Network, take own: List<Fault?>) -> Trace {
  proved require own.size == network.loops.size
  claim result.own == old own and result.is_right_for(network)

  // The least fault that each carried mark inherits. Its loops only stand on marks that come before
  // it.
  var by_mark = Map<Station, Fault>()
  for done in 0..network.carried.size {
    invariant every mark, _ in by_mark { rank(network.carried, mark) < done }
    invariant every mark: Station {
      if rank(network.carried, mark) < done { mark_inherits(by_mark.get(mark), mark, network, own) }
    }

    mark = network.carried.key_at(done)
    if inherited_by_mark(mark, network, own, by_mark) is some(fault) { by_mark[mark] = fault }
  }

  inherited = network.loops.map(levelled => inherited_by_loop(levelled, by_mark))
  Trace { own, inherited }
}

// Returns the least fault that the loops of these sights inherit.
pub fn Trace.inherited_by_sights(self, sights: [Value]) -> Fault? {
  least_at_loops_of(sights, @inherited)
}

// Returns the least fault that the loops of these sights have, whether it's their own or inherited.
pub fn Trace.own_or_inherited_by_sights(self, sights: [Value], network: Network) -> Fault? {
  proved require @is_right_for(network)
  claim (result is not none) == any at, fault in @own {
    fault is not none and any one in sights { owes(one, at, network) }
  }

  lesser(least_at_loops_of(sights, @own), least_at_loops_of(sights, @inherited))
}

// Whether each loop inherits the least fault of the loops that it rests on.
pub spec fn Trace.is_right_for(self, network: Network) -> Bool {
  @inherited.size == @own.size == network.loops.size and every at, levelled in network.loops {
    loop_inherits(@inherited[at], levelled, network, @own)
  }
}

spec fn loop_inherits(least: Fault?, levelled: Levelled, network: Network, own: [Fault?]) -> Bool {
  (least is none or any at, fault in own { fault == least and rests_on(network, levelled, at) })
    and every at, fault in own {
      if rests_on(network, levelled, at) { is_at_most(least, fault) }
    }
}

spec fn mark_inherits(least: Fault?, mark: Station, network: Network, own: [Fault?]) -> Bool {
  (least is none or any at, fault in own { fault == least and comes_from(network, mark, at) })
    and every at, fault in own {
      if comes_from(network, mark, at) { is_at_most(least, fault) }
    }
}

spec fn is_at_most(least: Fault?, fault: Fault?) -> Bool {
  if fault is some(other) { least is some(one) and one <= other } else { true }
}

// A mark inherits from the loops that its height was carried from: both their own faults, and those
// that they inherit. `by_mark` has the answers for the marks that were carried before it.
fn inherited_by_mark(
  mark: Station,
  network: Network,
  own: [Fault?],
  by_mark: Map<Station, Fault>,
) -> Fault? {
  proved require network.carried.has(mark) and own.size == network.loops.size
  proved require every below: Station {
    if rank(network.carried, below) < rank(network.carried, mark) {
      mark_inherits(by_mark.get(below), below, network, own)
    }
  }

  claim mark_inherits(result, mark, network, own)

  var least: Fault? = none
  values = network.carried[mark].values
  for index, one in values {
    invariant least is none
      or any at, fault in own { fault == least and comes_from(network, mark, at) }
    invariant every done in values[..index] {
      every at, fault in own {
        if owes(done, at, network) { is_at_most(least, fault) }
      }
    }

    source = one.occupation else panic("a height is carried from the book")
    levelled = network.loops[source.loop_at]
    inherited = inherited_by_loop(levelled, by_mark)
    prove every below in levelled.stands_on {
      mark_inherits(by_mark.get(below), below, network, own)
    }

    prove loop_inherits(inherited, levelled, network, own)
    least = lesser(least, lesser(own[source.loop_at], inherited))
  }

  least
}

// A loop inherits from the carried marks that it's checked on.
fn inherited_by_loop(levelled: Levelled, by_mark: Map<Station, Fault>) -> Fault? {
  claim if result is some(least) {
    any mark in levelled.stands_on { by_mark.get(mark) == least }
  }

  claim every mark in levelled.stands_on {
    if by_mark.get(mark) is some(other) { result is some(least) and least <= other }
  }

  levelled.stands_on.filter_map(mark => by_mark.get(mark)).min()
}

// Returns the least of the faults that `by_loop` has for the loops of these sights.
fn least_at_loops_of(sights: [Value], by_loop: [Fault?]) -> Fault? {
  claim if result is some(least) {
    any one in sights {
      one.occupation is some(source) and by_loop.get(source.loop_at) == some(some(least))
    }
  }

  claim every one in sights {
    if one.occupation is some(source) and by_loop.get(source.loop_at) is some(some(other)) {
      result is some(least) and least <= other
    }
  }

  sights.filter_map(one => by_loop[try one.occupation?.loop_at]).min()
}

fn lesser(a: Fault?, b: Fault?) -> Fault? {
  if a is some(one) and b is some(other) { min(one, other) } else { a else b }
}
