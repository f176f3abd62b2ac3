// All that a coordinator keeps: the city, and a log of the referrals that they've changed.
import json { Json }
import ./applicant { OrganizationId }
import ./city { City }
import ./directory { Change, Directory, Organization }
import ./impact { Impact, impact_of, placed_by, placed_only_in }
import ./link { Link }
import ./validity { is_valid }

// An entry keeps the names that it was made with, so that it can still be read after an
// organization has gone.
pub data Entry {
  from: Text,
  was: Text?,
  to: Text,
  gained: Size,
  lost: Size,
  from_link: Link = :by_name,
  was_link: Link = :by_name,  // It's unused if there was no referral.
}

// The referral that putting an entry back would restore.
pub data Reversal { from: OrganizationId, to: OrganizationId? }

// The organization whose referral was changed.
pub fn Entry.from_in(self, directory: Directory) -> OrganizationId? {
  @from_link.find(@from, directory)
}

// The organization that it referred to until then.
pub fn Entry.was_in(self, directory: Directory) -> OrganizationId? {
  @was_link.find(try @was, directory)
}

// This is none if either of them can't be found.
pub fn Entry.reversal_in(self, directory: Directory) -> Reversal? {
  (from, to) = (try @from_in(directory), @was_in(directory))
  if (@was is not none and to is none) or to == from { return none }
  Reversal { from, to }
}

fn Entry.carried(self, before: Directory, after: Directory) -> Entry {
  var entry = Entry { ..self, from_link: @from_link.carried(@from, before, after) }
  if @was is some(name) { entry.was_link = @was_link.carried(name, before, after) }
  entry
}

// The two organizations that an entry has to find again, for claims that hold of both.
type Side = from | was

spec fn Entry.link(self, side: Side) -> Link {
  if side == :from { @from_link } else { @was_link }
}

spec fn Entry.found(self, side: Side, directory: Directory) -> OrganizationId? {
  if side == :from { @from_in(directory) } else { @was_in(directory) }
}

pub data Workbook { city: City, log: List<Entry> = [] }
pub Workbook is Json

// `==` ignores the order of the records, which decides ties.
pub fn Workbook.is_same_as(self, other: Workbook) -> Bool {
  claim result == identical(self, other)

  proof maps_go_by_entries()
  @log == other.log
    and @city.limit == other.city.limit
    and @city.directory.organizations.entry_list()
      == other.city.directory.organizations.entry_list()
    and @city.applicants.entry_list() == other.city.applicants.entry_list()
}

// The workbook after one edit of its city.
pub fn Workbook.with_city(self, city: City) -> Workbook {
  claim identical(result.city, city) and result.log.size == @log.size

  // Each entry reads as it did, and is about the same organizations while they're on record.
  claim every at, entry in @log {
    result.log[at]
      == Entry { ..entry, from_link: result.log[at].from_link, was_link: result.log[at].was_link }
  }

  claim every at, entry in @log {
    every side: Side {
      if entry.found(side, @city.directory) is some(id) {
        if city.directory.has(id) {
          result.log[at].found(side, city.directory) == id
        } else {
          result.log[at].link(side) == :removed
        }
      }
    }
  }

  // Whatever is added or renamed, an entry that can't find one of them never finds another.
  claim every at, entry in @log {
    every side: Side {
      if entry.found(side, @city.directory) is none {
        result.log[at].found(side, city.directory) is none
      }
    }
  }

  // One that says that an organization was removed goes on saying so.
  claim every at, entry in @log {
    every side: Side {
      if entry.link(side) == :removed { result.log[at].link(side) == :removed }
    }
  }

  // A form that's saved untouched is no step of Undo.
  claim if identical(city, @city) { result.log == @log }

  Workbook { city, log: @log.map(it => it.carried(@city.directory, city.directory)) }
}

pub fn Workbook.make_change(edit self, change: Change) {
  require @city.directory.allows(change)

  // The counts in the log are what really happened to the number who are placed.
  claim @log.size == old @log.size + 1
  claim placed_by(@city.directory, @city) - placed_by(old @city.directory, old @city)
    == @log[@log.size - 1].gained - @log[@log.size - 1].lost

  // The entry names the change, and each of its counts is exact. Earlier entries stay as they were.
  spec before = old @city.directory
  claim @log[..@log.size - 1] == old @log
  claim if @log.last() is some(entry) {
    entry.gained == placed_only_in(@city, old @city).size
      and entry.lost == placed_only_in(old @city, @city).size
      and entry.from == before.at(change.from).name
      and entry.to == before.at(change.to).name
      and match before.at(change.from).referral {
        some(id) => entry.was == before.at(id).name
        none => entry.was is none
      }
  }

  // Putting it back is on offer, and would restore the referral that it replaced.
  claim @reversal_at(@log.size - 1)
    == Reversal { from: change.from, to: before.at(change.from).referral }

  // That change is made, and no other.
  claim identical(@city.directory, before.after(change))
  claim identical(@city.applicants, old @city.applicants) and @city.limit == old @city.limit

  directory = @city.directory
  impact = impact_of(directory.after(change), @city)
  @log.push(Entry {
    from: directory.at(change.from).name,
    was: directory.at(change.from).referral.map(id => Text(directory.at(id).name)),
    to: directory.at(change.to).name,
    gained: impact.gained.size,
    lost: impact.lost.size,
    from_link: :id(change.from),
    was_link: if directory.at(change.from).referral is some(id) { :id(id) } else { :by_name },
  })

  @city.apply(change)
}

// What putting back the entry at this position would do. It's none if that isn't on offer.
pub fn Workbook.reversal_at(self, at: Int) -> Reversal? {
  require 0 <= at < @log.size

  // It's on offer just for an organization's latest entry, while it and any that it used to refer
  // to can be found.
  spec entry = @log[at]
  spec from = entry.from_in(@city.directory)
  spec was = entry.was_in(@city.directory)
  claim (result is not none)
    == (from is not none
      and (entry.was is none or (was is not none and was != from))
      and every later in at + 1..@log.size { @log[later].from_in(@city.directory) != from })

  // It never takes a referral away unless the entry says that there was none.
  claim if result is some(it) {
    it.from == from and it.to == was and (it.to is none) == (entry.was is none)
  }

  directory = @city.directory
  reversal = try @log[at].reversal_in(directory)
  if @log[at + 1..].any(later => later.from_in(directory) == reversal.from) { return none }
  reversal
}

pub fn Workbook.put_back(edit self, at: Int) -> Impact {
  require 0 <= at < @log.size and @reversal_at(at) is not none

  // That one referral is restored, and that one entry leaves. Nothing else changes.
  spec before = old @city.directory
  claim (old self).reversal_at(at) is some(it)
    and @city.directory.organizations.get(it.from)
      == Organization { ..before.at(it.from), referral: it.to }
    and every other: OrganizationId {
      other == it.from
        or @city.directory.organizations.get(other) == before.organizations.get(other)
    }

  claim @city.directory.organizations.keys() == before.organizations.keys()
  claim identical(@city.applicants, old @city.applicants) and @city.limit == old @city.limit
  claim @log == (old @log)[..at] + (old @log)[at + 1..]
  claim if is_valid(old @city) { is_valid(@city) }

  // It names just those who gained or lost a place, and they account for the whole difference.
  claim result.gained == placed_only_in(@city, old @city)
  claim result.lost == placed_only_in(old @city, @city)
  claim placed_by(@city.directory, @city) == placed_by(before, old @city) + result.net()

  Reversal { from, to } = @reversal_at(at) else panic("this entry can't be put back")
  var restored = copy @city
  restored.put_organization(from, Organization { ..@city.directory.at(from), referral: to })
  impact = impact_of(restored.directory, @city)
  @city = restored
  _ = @log.remove(at)
  impact
}

// A change that's put back at once leaves no trace.
pub proof fn putting_back_undoes(book: Workbook, change: Change) {
  require book.city.directory.allows(change)
  claim if made_and_put_back(book, change) is some(after) { identical(after, book) }

  maps_go_by_entries()
}

fn made_and_put_back(book: Workbook, change: Change) -> Workbook? {
  var next = copy book
  next.make_change(change)
  _ = next.put_back(book.log.size)
  next
}
