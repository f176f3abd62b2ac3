// How an entry of the log finds an organization again. A name won't do, since it can be changed or
// given to another, and nor will an id alone, since earlier versions gave a removed one's to the
// next.
import ./applicant { OrganizationId }
import ./directory { Directory }

// Entries that were saved before there were links go `by_name`, for as long as that gives the
// answer that it did when the city was opened. One that found nobody then becomes `unmatched`.
pub type Link = id(OrganizationId) | removed | by_name | unmatched

// `name` is what the entry calls the organization.
pub fn Link.find(self, name: Str, directory: Directory) -> OrganizationId? {
  // The code and its claims share this, so it has claims of its own.
  claim if result is some(id) { directory.has(id) }
  claim if self is :id(id) {
    (result == id) == directory.has(id) and (result is none or result == id)
  }

  claim if self is :removed | :unmatched { result is none }
  claim if self == :by_name { result == directory.named(name) }

  match self {
    :id(id) if directory.has(id) => id
    :id(_) | :removed | :unmatched => none
    :by_name => directory.named(name)
  }
}

// The link as it should be after an edit. No one edit both removes an organization and adds one.
pub fn Link.carried(self, name: Str, before: Directory, after: Directory) -> Link {
  // It leads to the same organization, for as long as that's on record.
  claim if @find(name, before) is some(id) {
    if after.has(id) { result.find(name, after) == id } else { result == :removed }
  }

  // No other organization takes the part of one that has gone.
  claim if @find(name, before) is none { result.find(name, after) is none }
  claim if self is :removed | :unmatched or identical(before, after) { result == self }

  // A name that found nobody isn't said to have been removed, since it may only have been changed.
  claim if self == :by_name and @find(name, before) is none { result != :removed }

  match (@find(name, before), @find(name, after)) {
    (some(id), now) if now != id => if after.has(id) { :id(id) } else { :removed }
    (none, some(_)) if self == :by_name => :unmatched
    (none, some(_)) => :removed  // A file had an id that wasn't on record.
    else => self
  }
}
