// The organization that's chosen in a form, which another tab may remove while the form is open.
import ../rules/applicant { OrganizationId }
import ../rules/directory { Directory }

// One that's added later has another id. The name is for when a different city has been opened.
pub data Pick { id: OrganizationId, name: Text }

// An id that isn't on record gives a choice that has gone, since no organization's name is empty.
pub fn Pick.of(id: OrganizationId, directory: Directory) -> Pick {
  claim result.id == id and result.is_in(directory) == directory.has(id)

  Pick { id, name: if directory.has(id) { Text(directory.at(id).name) } else { "" } }
}

pub fn Pick.is_in(self, directory: Directory) -> Bool {
  // The code and its claims share this, so it has a claim of its own.
  claim result == any id, it in directory.organizations { id == @id and it.name == @name }

  directory.organizations.get(@id)?.name == @name
}
