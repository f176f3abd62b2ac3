// Tries every single change of referral, to find those that would place the most applicants.
import ./city { City }
import ./directory { Change, Directory }
import ./impact { Impact, impact_of, placed_by, placed_only_in }

pub data Proposal { change: Change, impact: Impact }

pub fn propose(change: Change, city: City) -> Proposal {
  require city.directory.allows(change)
  claim terminates
  claim never panics
  claim result.change == change
  claim placed_after(change, city) == placed_by(city.directory, city) + result.impact.net()

  // It names everyone who would gain or lose a place, once each, and nobody else.
  spec changed = city.with_directory(city.directory.after(change))
  claim result.impact.gained == placed_only_in(changed, city)
  claim result.impact.lost == placed_only_in(city, changed)

  Proposal { change, impact: impact_of(city.directory.after(change), city) }
}

spec fn placed_after(change: Change, city: City) -> Int {
  placed_by(city.directory.after(change), city)
}

spec fn is_better(a: Impact, b: Impact) -> Bool {
  a.net() > b.net() or (a.net() == b.net() and a.lost.size < b.lost.size)
}

// The changes that place more applicants than are placed now, with the best first. Of two that
// place as many, the one that costs fewer people their place comes first.
pub fn suggestions(city: City) -> List<Proposal> {
  claim terminates
  claim never panics

  // Each is a change that can be made, and comes with its own impact.
  claim every it in result {
    city.directory.allows(it.change) and it == propose(it.change, city)
  }

  // No suggestion leaves fewer people placed, or even the same number.
  claim every it in result {
    placed_after(it.change, city) > placed_by(city.directory, city)
  }

  // No change at all beats the first. If there's no first, no change beats leaving things alone.
  claim every change: Change {
    if city.directory.allows(change) {
      placed_after(change, city)
        <= if result.is_empty() {
          placed_by(city.directory, city)
        } else {
          placed_after(result[0].change, city)
        }
    }
  }

  // Every change that would place more is listed.
  claim every change: Change {
    if city.directory.allows(change) and propose(change, city).impact.net() > 0 {
      result.has(propose(change, city))
    }
  }

  // None comes after a worse one.
  claim every later in 0..result.size {
    every earlier in 0..later { not is_better(result[later].impact, result[earlier].impact) }
  }

  changes = every_change(city.directory)
  var found = List<Proposal>()
  for at, change in changes {
    invariant every tried in changes[..at] {
      propose(tried, city).impact.net() <= 0 or found.has(propose(tried, city))
    }

    // This ties each net to the places themselves, while its proposal is at hand.
    invariant every tried in changes[..at] {
      placed_after(tried, city)
        == placed_by(city.directory, city) + propose(tried, city).impact.net()
    }

    proposal = propose(change, city)
    if proposal.impact.net() > 0 { found.push(proposal) }
  }

  found.sort_by(it => (-it.impact.net(), it.impact.lost.size))
  found
}

// How a change compares with leaving things alone, and with the best change.
pub type Standing =
  | worse
  | no_better
  | places_fewer(count: Int)
  | loses_more(count: Int)  // It places as many as the best.
  | best(ties: Int)

// `ranked` is the suggestions for the city that the change is to.
pub fn standing_of(impact: Impact, ranked: [Proposal]) -> Standing {
  if impact.net() < 0 { return :worse }
  if impact.net() == 0 { return :no_better }
  best = ranked[0].impact
  if impact.net() < best.net() { return :places_fewer(best.net() - impact.net()) }
  if impact.lost.size > best.lost.size { return :loses_more(impact.lost.size - best.lost.size) }
  equals =
    ranked.count(it => it.impact.net() == best.net() and it.impact.lost.size == best.lost.size)
  :best(equals - 1)
}

// No change is called the best if another places more, or places as many with fewer losses. The
// first suggestion always is.
pub proof fn only_the_best_is_called_so(change: Change, other: Change, city: City) {
  require city.directory.allows(change) and city.directory.allows(other)
  claim if suggestions(city) returns ranked
      and propose(change, city) returns mine
      and propose(other, city) returns theirs
      and standing_of(mine.impact, ranked) is :best(_) {
    theirs.impact.net() < mine.impact.net()
      or (theirs.impact.net() == mine.impact.net()
        and theirs.impact.lost.size >= mine.impact.lost.size)
  }

  claim if suggestions(city) returns ranked
      and propose(change, city) returns mine
      and ranked.first() == mine {
    standing_of(mine.impact, ranked) is :best(_)
  }
}

// Taking a referral away isn't among these, since that only cuts trails short.
fn every_change(directory: Directory) -> List<Change> {
  claim every change: Change { result.has(change) == directory.allows(change) }

  ids = directory.organizations.keys()
  pairs = ids.flat_map(from => ids.map(to => Change { from, to }))
  prove every from in ids {
    every to in ids { pairs.has(Change { from, to }) }
  }

  pairs.filter(change => directory.allows(change))
}
