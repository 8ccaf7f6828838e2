// When a serial's queued drafts are posted. A form shows the message that follows each `where`.
import time

// They're numbered as `time.Date.weekday` numbers them.
pub table Weekday | number: Int | label: Str {
  monday          | 1           | "Monday"
  tuesday         | 2           | "Tuesday"
  wednesday       | 3           | "Wednesday"
  thursday        | 4           | "Thursday"
  friday          | 5           | "Friday"
  saturday        | 6           | "Saturday"
  sunday          | 7           | "Sunday"
}

pub type Weekdays = List<Weekday> where not it.is_empty(), "Choose at least one day."

pub data Schedule {
  weekdays: Weekdays,
  time_of_day: time.TimeOfDay,
  zone: Text,  // such as America/New_York. The other fields go by its clocks.
  not_before: time.Date? = none,
}
