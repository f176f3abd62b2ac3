// A record that was picked a while ago: one that a form was opened on or has chosen, or one in a
// change that's being tried. It's still the same record only while it has the same id and name.
import ./applicant { Applicant }
import ./directory { Organization }

// One that's added later has another id. The name is for when a different city has been opened.
pub data Pick<Id> { id: Id, name: Text }

// The code and its claims share `recorded_name` and `is_in`, so each has a claim of its own.
pub trait Named { recorded_name(self) -> Str }

pub Applicant is Named {
  fn recorded_name(self) -> Str {
    claim result == @name

    @name
  }
}

pub Organization is Named {
  fn recorded_name(self) -> Str {
    claim result == @name

    @name
  }
}

// An id that isn't on record gives a pick that has gone, since no record's name is empty.
pub fn Pick.of<Id: Key + Copy, Record: Named>(id: Id, records: Map<Id, Record>) -> Pick<Id> {
  claim result.id == id and result.is_in(records) == records.has(id)

  Pick { id, name: if records.get(id) is some(it) { Text(it.recorded_name()) } else { "" } }
}

pub fn Pick.is_in<Id: Key + Copy, Record: Named>(self, records: Map<Id, Record>) -> Bool {
  claim result == any id, it in records { id == @id and it.recorded_name() == @name }

  records.get(@id) is some(it) and it.recorded_name() == @name
}

// This is none if nothing was picked, or if what was picked has gone.
pub fn still_in<Id: Key + Copy, Record: Named>(picked: Pick<Id>?, records: Map<Id, Record>) -> Id? {
  claim every id: Id {
    (result == id) == (picked is some(it) and it.id == id and it.is_in(records))
  }

  if picked is some(it) and it.is_in(records) { it.id } else { none }
}
