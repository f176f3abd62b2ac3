// A would-be volunteer, and the words that the volunteer center uses to describe one.

pub const oldest_age = 120
pub const hours_in_a_week = 168
pub const longest_name = 40
pub const highest_limit = 24

pub type Age = Int where 0 <= it <= oldest_age
pub type WeeklyHours = Int where 1 <= it <= hours_in_a_week
pub type Name = Text where not it.is_blank() and it.char_count() <= longest_name

// How many refusals someone takes before they give up. Those with no limit never do.
pub type Limit = Int where 1 <= it <= highest_limit

pub type OrganizationId = distinct Int
pub type ApplicantId = distinct Int

pub table Language | label: Str {
  english          | "English"
  spanish          | "Spanish"
  mandarin         | "Mandarin"
  arabic           | "Arabic"
  vietnamese       | "Vietnamese"
  somali           | "Somali"
  ukrainian        | "Ukrainian"
  french           | "French"
  hindi            | "Hindi"
  sign             | "Sign language"
}

pub table Shift | label: Str {
  weekdays      | "weekdays"
  evenings      | "evenings"
  weekends      | "weekends"
}

pub table Interest | label: Str {
  food             | "food"
  teaching         | "teaching"
  health           | "health"
  seniors          | "seniors"
  children         | "children"
  animals          | "animals"
  outdoors         | "the outdoors"
  gardening        | "gardening"
  arts             | "the arts"
  repairs          | "repairs"
  housing          | "housing"
}

pub data Applicant {
  name: Name,
  about: Text = "",
  age: Age,
  languages: List<Language>,
  shifts: List<Shift>,
  weekly_hours: WeeklyHours,
  interests: List<Interest>,
  first_stop: OrganizationId,
  limit: Limit? = none,  // It's none for one who follows the city's.
}

// The code and its claims share this, so it has a claim of its own.
pub fn Applicant.limit_under(self, city_limit: Limit?) -> Limit? {
  // Their own replaces the city's, whether it's higher or lower.
  claim if @limit is none { result == city_limit } else { result == @limit }

  if @limit is some(own) { own } else { city_limit }
}
