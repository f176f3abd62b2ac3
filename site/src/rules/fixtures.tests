// Small directories for tests, in which only age matters.
import ./applicant { Age, Applicant, ApplicantId, OrganizationId }
import ./city { City }
import ./conditions { Conditions }
import ./directory { Change, Directory, Organization, Spot }

// An organization that accepts just one age, and the number of the one that it refers to.
pub data Door { age: Age, next: Int? }

pub fn door(age: Age, next: Int?) -> Door { Door { age, next } }

// Each organization's id is its position in `doors`.
pub fn directory_of(doors: [Door]) -> Directory {
  var directory = Directory()
  for at, it in doors {
    directory.put(OrganizationId(at), organization(at, it.age, none))
  }

  for at, it in doors {
    directory.put(OrganizationId(at), organization(at, it.age, it.next))
  }

  directory
}

fn organization(number: Int, age: Age, next: Int?) -> Organization {
  Organization {
    name: "Door {number}",
    conditions: Conditions { min_age: age, max_age: age },
    referral: next.map(it => OrganizationId(it)),
    spot: Spot { x: 0, y: 0 },
  }
}

pub fn aged(age: Age, first_stop: Int = 0) -> Applicant {
  Applicant {
    name: "Aged {age}",
    age,
    languages: [:english],
    shifts: [:weekends],
    weekly_hours: 2,
    interests: [:food],
    first_stop: OrganizationId(first_stop),
  }
}

pub fn ids(numbers: [Int]) -> List<OrganizationId> { numbers.map(it => OrganizationId(it)) }

// Each applicant's id is their position in `people`.
pub fn city_of(doors: [Door], people: [Applicant]) -> City {
  var city = City(directory_of(doors))
  for at, person in people { city.put_applicant(ApplicantId(at), person) }
  city
}

pub fn people_ids(numbers: [Int]) -> List<ApplicantId> { numbers.map(it => ApplicantId(it)) }

pub fn refer(from: Int, to: Int) -> Change {
  Change { from: OrganizationId(from), to: OrganizationId(to) }
}
