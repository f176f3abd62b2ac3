// The volunteer center's record of each organization, and of where it sends those it refuses.
import json { Json }
import unicode
import ./applicant { Name, OrganizationId }
import ./conditions { Conditions }
import ./validity { are_alike }

pub const map_width = 960
pub const map_height = 660

pub data Spot { x: Int, y: Int } where 0 <= x <= map_width and 0 <= y <= map_height

pub data Organization { name: Name, conditions: Conditions, referral: OrganizationId?, spot: Spot }

// A change of one referral: `from` is to send everyone that it refuses to `to`.
pub data Change { from: OrganizationId, to: OrganizationId }

pub type Directory { pub readonly organizations: Map<OrganizationId, Organization> = Map() }
  // A referral always leads to some other organization that's on record.
  claim every id, organization in @organizations {
    if organization.referral is some(next) { next != id and @organizations.has(next) }
  }

pub Directory is Json

pub fn Directory.new() -> Directory { Directory {} }

// The code and its claims share the next three, so each has a claim of its own.
pub fn Directory.has(self, id: OrganizationId) -> Bool {
  claim result == any recorded, _ in @organizations { recorded == id }

  @organizations.has(id)
}

pub fn Directory.at(self, id: OrganizationId) -> read Organization {
  claim @organizations.get(id) == result

  @organizations.get(id) else panic("no organization has this id")
}

pub fn Directory.can_refer(self, from: OrganizationId, to: OrganizationId?) -> Bool {
  claim result == (to is none or any id, _ in @organizations { to == id and id != from })

  if to is some(next) { next != from and @has(next) } else { true }
}

// The one organization that has this name. A city that an earlier version saved may have several.
pub fn Directory.named(self, name: Str) -> OrganizationId? {
  claim every id: OrganizationId {
    (result == id)
      == (@has(id)
        and every other, it in @organizations { are_alike(it.name, name) == (other == id) })
  }

  wanted = unicode.name_key(name)
  var found: OrganizationId? = none
  for id, organization in @organizations {
    invariant if found is some(one) { @has(one) and not _rest.has(one) }
    invariant every other, it in @organizations {
      _rest.has(other) or are_alike(it.name, name) == (found == other)
    }

    if unicode.name_key(organization.name) != wanted { continue }
    if found is not none { return none }
    found = id
  }

  found
}

// Adds an organization, or replaces the one that has this id.
pub fn Directory.put(edit self, id: OrganizationId, take organization: Organization) {
  require @can_refer(id, organization.referral)
  claim @organizations.get(id) == old organization
  claim every other: OrganizationId {
    other == id or @organizations.get(other) == (old @organizations).get(other)
  }

  // Ties go by the directory's order, so an edit keeps its place, and a new one comes last.
  claim @organizations.keys() == (old @organizations).keys() + if old @has(id) { [] } else { [id] }

  @organizations[id] = organization
}

pub fn Directory.allows(self, change: Change) -> Bool {
  // Any change that leaves a sound directory is allowed, so the search can't overlook one.
  claim result == (@organizations.has(change.from) and @can_refer(change.from, change.to))

  @has(change.from) and @has(change.to) and change.from != change.to
}

pub fn Directory.after(self, change: Change) -> Directory {
  require @allows(change)

  // One referral changes, and nothing else does.
  claim result.organizations.get(change.from)
    == Organization { ..@at(change.from), referral: change.to }
  claim every other: OrganizationId {
    other == change.from or result.organizations.get(other) == @organizations.get(other)
  }

  claim result.organizations.keys() == @organizations.keys()

  var changed = copy self
  changed.put(change.from, Organization { ..@at(change.from), referral: change.to })
  changed
}

// Those that referred to the organization are left with no referral.
pub fn Directory.without(self, gone: OrganizationId) -> Directory {
  claim every id: OrganizationId { result.has(id) == (@has(id) and id != gone) }

  // The others keep their order and all that's recorded of them, apart from a referral to it.
  claim result.organizations.keys() == @organizations.keys().filter(id => id != gone)
  claim every id, kept in result.organizations {
    kept
      == if @at(id).referral == gone { Organization { ..@at(id), referral: none } } else { @at(id) }
  }

  var kept = copy @organizations
  kept.retain((id, _) => id != gone)
  for _, edit organization in kept {
    if organization.referral == gone { organization.referral = none }
  }

  Directory { organizations: kept }
}
