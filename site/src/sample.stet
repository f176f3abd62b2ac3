// The made-up city that the page starts with. It has two circles of referrals and one dead end.
import ./rules/applicant {
  Age, Applicant, ApplicantId, Interest, Language, OrganizationId, Shift, WeeklyHours,
}
import ./rules/city { City }
import ./rules/conditions { Conditions }
import ./rules/directory { Change, Directory, Organization, Spot }
import ./rules/workbook { Workbook }

pub const sample_book = Workbook { city: sample_city() }
pub const blank_book = Workbook { city: City(Directory()) }

table Charity | label: Str         | x: Int | y: Int {
  food_bank   | "Food Bank"        | 120    | 340
  reading     | "Reading Buddies"  | 300    | 190
  hospital    | "Hospital Friends" | 340    | 420
  seniors     | "Senior Center"    | 170    | 560
  welcome     | "Welcome House"    | 120    | 100
  animals     | "Animal Rescue"    | 660    | 350
  parks       | "Parks Trust"      | 820    | 215
  garden      | "Seed Garden"      | 865    | 440
  repair      | "Repair Café"      | 700    | 565
  youth       | "Youth Corps"      | 680    | 90
  shelter     | "Night Shelter"    | 490    | 250
  museum      | "City Museum"      | 450    | 575
}

table referral_of(charity: Charity) -> Charity? {
  :food_bank => :reading
  :reading   => :hospital
  :hospital  => :food_bank
  :seniors   => :food_bank
  :welcome   => :reading
  :animals   => :parks
  :parks     => :garden
  :garden    => :repair
  :repair    => :animals
  :youth     => :parks
  :shelter   => :museum
  :museum    => none
}

fn conditions_of(charity: Charity) -> Conditions {
  match charity {
    :food_bank => Conditions {
      min_age: 18,
      languages: [:english, :spanish],
      shifts: [:weekdays],
      interests: [:food],
    }
    :reading => Conditions {
      min_age: 21,
      languages: [:english],
      shifts: [:weekdays, :evenings],
      min_hours: 2,
      interests: [:teaching, :children],
    }
    :hospital => Conditions {
      min_age: 18,
      languages: [:english],
      min_hours: 6,
      interests: [:health],
    }
    :seniors => Conditions {
      min_age: 25,
      languages: [:english, :mandarin, :vietnamese],
      interests: [:seniors],
    }
    :welcome => Conditions {
      min_age: 16,
      languages: [:spanish, :arabic, :somali, :ukrainian],
      shifts: [:evenings, :weekends],
      interests: [:teaching, :housing, :food],
    }
    :animals => Conditions {
      min_age: 18,
      languages: [:english],
      min_hours: 4,
      interests: [:animals],
    }
    :parks => Conditions { min_age: 16, max_age: 70, shifts: [:weekends], interests: [:outdoors] }
    :garden => Conditions { shifts: [:weekdays], interests: [:gardening] }
    :repair => Conditions { min_age: 18, shifts: [:evenings, :weekends], interests: [:repairs] }
    :youth => Conditions { min_age: 13, max_age: 19, shifts: [:evenings, :weekends], min_hours: 2 }
    :shelter => Conditions {
      min_age: 21,
      shifts: [:evenings],
      min_hours: 5,
      interests: [:housing, :health],
    }
    :museum => Conditions {
      min_age: 16,
      languages: [:english, :french, :sign],
      min_hours: 3,
      interests: [:arts],
    }
  }
}

table Person | label: Str | about: Str | age: Age | languages: [Language] | shifts: [Shift]
    | hours: WeeklyHours | interests: [Interest] | first_stop: Charity {
  amara   | "Amara"   | "Fixes bikes for the whole street" | 34 | [:english]              | [:evenings, :weekends]            | 3  | [:repairs, :outdoors]  | :seniors
  bao     | "Bao"     | "Retired postal worker"            | 68 | [:vietnamese]           | [:weekdays]                       | 10 | [:gardening, :seniors] | :food_bank
  carmen  | "Carmen"  | "Cooks for a school"               | 45 | [:spanish]              | [:evenings, :weekends]            | 4  | [:food]                | :food_bank
  dmytro  | "Dmytro"  | "Electrician, new to the city"     | 39 | [:ukrainian]            | [:evenings]                       | 3  | [:repairs]             | :welcome
  eleanor | "Eleanor" | "Retired teacher"                  | 72 | [:english]              | [:weekdays]                       | 6  | [:teaching]            | :food_bank
  farah   | "Farah"   | "Pharmacy student"                 | 22 | [:english, :arabic]     | [:evenings]                       | 6  | [:health]              | :reading
  gus     | "Gus"     | "Walks the neighbors' dogs"        | 15 | [:english]              | [:weekends]                       | 3  | [:animals]             | :animals
  hana    | "Hana"    | "Vet's assistant"                  | 27 | [:english]              | [:weekends]                       | 5  | [:animals]             | :hospital
  idris   | "Idris"   | "Drives a night bus"               | 41 | [:somali, :english]     | [:weekdays]                       | 4  | [:food]                | :welcome
  june    | "June"    | "Paints scenery"                   | 58 | [:english]              | [:weekdays, :weekends]            | 4  | [:arts]                | :shelter
  kenji   | "Kenji"   | "Runs trails before work"          | 31 | [:english]              | [:weekends]                       | 2  | [:outdoors]            | :animals
  lucia   | "Lucía"   | "Looks after her grandmother"      | 17 | [:spanish, :english]    | [:evenings, :weekends]            | 2  | [:seniors]             | :youth
  malik   | "Malik"   | "Apprentice carpenter"             | 20 | [:english]              | [:weekends]                       | 4  | [:repairs]             | :youth
  nadia   | "Nadia"   | "Taught math in Aleppo"            | 52 | [:arabic]               | [:evenings]                       | 3  | [:teaching]            | :welcome
  oscar   | "Oscar"   | "Grows prize leeks"                | 77 | [:english]              | [:weekdays]                       | 8  | [:gardening]           | :seniors
  priya   | "Priya"   | "Writes software"                  | 29 | [:english, :hindi]      | [:evenings]                       | 2  | [:teaching, :children] | :repair
  quinn   | "Quinn"   | "Between jobs"                     | 24 | [:english]              | [:weekdays, :evenings, :weekends] | 20 | [:food, :housing]      | :parks
  rosa    | "Rosa"    | "Former ward nurse"                | 63 | [:spanish, :english]    | [:weekdays]                       | 8  | [:health]              | :food_bank
  samir   | "Samir"   | "Baker with free afternoons"       | 36 | [:arabic, :french]      | [:weekdays]                       | 5  | [:food]                | :food_bank
  tess    | "Tess"    | "Keeps three rescue cats"          | 44 | [:english]              | [:evenings]                       | 4  | [:animals]             | :garden
  umar    | "Umar"    | "Studies forestry"                 | 21 | [:english]              | [:weekends]                       | 5  | [:outdoors]            | :reading
  vera    | "Vera"    | "Retired librarian"                | 80 | [:english, :ukrainian]  | [:weekdays]                       | 3  | [:children]            | :museum
  wei     | "Wei"     | "Plays chess in the park"          | 66 | [:mandarin]             | [:weekdays, :weekends]            | 6  | [:seniors]             | :seniors
  ximena  | "Ximena"  | "Studies social work"              | 23 | [:spanish, :english]    | [:evenings]                       | 6  | [:housing]             | :shelter
  yusuf   | "Yusuf"   | "Mends phones"                     | 26 | [:somali]               | [:evenings, :weekends]            | 3  | [:repairs]             | :parks
  zoe     | "Zoe"     | "Needs hours for school"           | 16 | [:english]              | [:weekends]                       | 2  | [:children]            | :reading
  arjun   | "Arjun"   | "Birdwatcher"                      | 55 | [:english, :hindi]      | [:weekends]                       | 3  | [:outdoors]            | :shelter
  bea     | "Bea"     | "Florist"                          | 48 | [:english]              | [:weekdays]                       | 2  | [:gardening]           | :animals
  caleb   | "Caleb"   | "Deaf, and a keen potter"          | 33 | [:sign]                 | [:weekends]                       | 4  | [:arts]                | :museum
  dalia   | "Dalia"   | "Mother of twins"                  | 38 | [:arabic, :english]     | [:weekdays]                       | 2  | [:children]            | :garden
  emeka   | "Emeka"   | "Ambulance dispatcher"             | 42 | [:english]              | [:weekends]                       | 6  | [:health]              | :animals
  fen     | "Fen"     | "Draws comics"                     | 19 | [:english, :mandarin]   | [:evenings]                       | 3  | [:arts]                | :parks
  greta   | "Greta"   | "Walks ten miles a day"            | 74 | [:english]              | [:weekends]                       | 5  | [:outdoors]            | :parks
  hugo    | "Hugo"    | "Restaurant porter"                | 28 | [:spanish]              | [:weekdays]                       | 4  | [:food]                | :reading
  imani   | "Imani"   | "Fosters puppies"                  | 35 | [:english]              | [:weekdays, :weekends]            | 6  | [:animals]             | :food_bank
  jonas   | "Jonas"   | "Retired mechanic"                 | 69 | [:english]              | [:weekends]                       | 5  | [:repairs]             | :hospital
  kim     | "Kim"     | "Visits her old neighbors"         | 50 | [:vietnamese, :english] | [:weekends]                       | 2  | [:seniors]             | :repair
  leo     | "Leo"     | "Wants to coach"                   | 14 | [:english]              | [:evenings, :weekends]            | 2  | [:children]            | :youth
  mei     | "Mei"     | "Misses her family's farm"         | 61 | [:mandarin]             | [:weekdays]                       | 7  | [:gardening]           | :welcome
  noor    | "Noor"    | "Dental hygienist"                 | 30 | [:english, :arabic]     | [:weekends]                       | 2  | [:health]              | :hospital
  omar    | "Omar"    | "Landscaper"                       | 37 | [:arabic]               | [:weekends]                       | 4  | [:outdoors]            | :shelter
  pearl   | "Pearl"   | "Sings in two choirs"              | 70 | [:english]              | [:weekdays]                       | 3  | [:seniors, :arts]      | :seniors
  ravi    | "Ravi"    | "Tutors his cousins"               | 25 | [:english, :hindi]      | [:evenings]                       | 2  | [:teaching]            | :shelter
  sofia   | "Sofia"   | "Runs a corner shop"               | 54 | [:spanish, :english]    | [:weekdays]                       | 3  | [:food]                | :youth
  tomas   | "Tomás"   | "Roofer"                           | 46 | [:spanish]              | [:weekends]                       | 3  | [:repairs]             | :museum
  ursula  | "Ursula"  | "Keeps bees"                       | 59 | [:english]              | [:weekdays]                       | 4  | [:gardening, :animals] | :parks
  viktor  | "Viktor"  | "Builds model railways"            | 65 | [:ukrainian, :english]  | [:evenings]                       | 2  | [:repairs, :children]  | :hospital
  willa   | "Willa"   | "Takes a gap year"                 | 18 | [:english]              | [:weekdays]                       | 12 | [:animals]             | :youth
}

fn Charity.id(self) -> OrganizationId { OrganizationId(Int(self)) }

fn sample_directory() -> Directory {
  var directory = Directory()
  for charity in Charity.all {
    directory.put(charity.id(), Organization {
      name: charity.label,
      conditions: conditions_of(charity),
      referral: none,
      spot: Spot { x: charity.x, y: charity.y },
    })
  }

  // A referral can only name an organization that's already on record.
  for charity in Charity.all {
    next = referral_of(charity) else continue
    directory = directory.after(Change { from: charity.id(), to: next.id() })
  }

  directory
}

pub fn sample_city() -> City {
  var city = City(sample_directory())
  for person in Person.all {
    city.put_applicant(ApplicantId(Int(person)), Applicant {
      name: person.label,
      about: person.about,
      age: person.age,
      languages: person.languages,
      shifts: person.shifts,
      weekly_hours: person.hours,
      interests: person.interests,
      first_stop: person.first_stop.id(),
    })
  }

  city
}
