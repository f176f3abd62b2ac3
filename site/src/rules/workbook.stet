// All that a coordinator keeps: the city, and a log of the referrals that they've changed.
import json { Json }
import ./city { City }
import ./directory { Change }
import ./impact { impact_of, placed_by }

// An entry has names and not ids, so that it can still be read after an organization has gone.
pub data Entry { from: Text, was: Text?, to: Text, gained: Size, lost: Size }

pub data Workbook { city: City, log: List<Entry> = [] }
pub Workbook is Json

pub fn Workbook.make_change(edit self, change: Change) {
  require @city.directory.allows(change)

  // The counts in the log are what really happened to the number who are placed.
  claim @log.size == old @log.size + 1
  claim placed_by(@city.directory, @city) - placed_by(old @city.directory, old @city)
    == @log[@log.size - 1].gained - @log[@log.size - 1].lost

  directory = @city.directory
  impact = impact_of(directory.after(change), @city)
  @log.push(Entry {
    from: directory.at(change.from).name,
    was: directory.at(change.from).referral.map(id => Text(directory.at(id).name)),
    to: directory.at(change.to).name,
    gained: impact.gained.size,
    lost: impact.lost.size,
  })

  @city.apply(change)
}
