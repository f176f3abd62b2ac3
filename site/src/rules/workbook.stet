// All that a coordinator keeps: the city, and a log of the referrals that they've changed.
import json { Json }
import ./city { City }
import ./directory { Change }
import ./impact { impact_of, placed_by, placed_only_by }

// An entry has names and not ids, so that it can still be read after an organization has gone.
pub data Entry { from: Text, was: Text?, to: Text, gained: Size, lost: Size }

pub data Workbook { city: City, log: List<Entry> = [] }
pub Workbook is Json

// `==` ignores the order of the records, which decides ties.
pub fn Workbook.is_same_as(self, other: Workbook) -> Bool {
  claim result == identical(self, other)

  proof maps_go_by_entries()
  @log == other.log
    and @city.limit == other.city.limit
    and @city.directory.organizations.entry_list()
      == other.city.directory.organizations.entry_list()
    and @city.applicants.entry_list() == other.city.applicants.entry_list()
}

pub fn Workbook.make_change(edit self, change: Change) {
  require @city.directory.allows(change)

  // The counts in the log are what really happened to the number who are placed.
  claim @log.size == old @log.size + 1
  claim placed_by(@city.directory, @city) - placed_by(old @city.directory, old @city)
    == @log[@log.size - 1].gained - @log[@log.size - 1].lost

  // The entry names the change, and each of its counts is exact. Earlier entries stay as they were.
  spec before = old @city.directory
  claim @log[..@log.size - 1] == old @log
  claim if @log.last() is some(entry) {
    entry.gained == placed_only_by(@city.directory, before, @city).size
      and entry.lost == placed_only_by(before, @city.directory, @city).size
      and entry.from == before.at(change.from).name
      and entry.to == before.at(change.to).name
      and match before.at(change.from).referral {
        some(id) => entry.was == before.at(id).name
        none => entry.was is none
      }
  }

  // That change is made, and no other.
  claim identical(@city.directory, before.after(change))
  claim identical(@city.applicants, old @city.applicants) and @city.limit == old @city.limit

  directory = @city.directory
  impact = impact_of(directory.after(change), @city)
  @log.push(Entry {
    from: directory.at(change.from).name,
    was: directory.at(change.from).referral.map(id => Text(directory.at(id).name)),
    to: directory.at(change.to).name,
    gained: impact.gained.size,
    lost: impact.lost.size,
  })

  @city.apply(change)
}
