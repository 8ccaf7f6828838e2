// The moments that a schedule gives. These are rules about plain values, and know nothing of the
// store.
import time
import tzdata
import zone { LocalTime, Zone }
import ../share/schedule { Schedule }

// Returns none if the zone isn't known, or if the calendar ends first, in the year 9999.
pub fn next_slot(schedule: Schedule, after: Moment) -> Moment? {
  clocks = try tzdata.load(schedule.zone)
  var day = clocks.to_local(after).date
  if schedule.not_before is some(first_day) and day < first_day { day = first_day }
  loop {
    if schedule.weekdays.any(weekday => weekday.number == day.weekday()) {
      slot = first_reached(clocks, LocalTime { date: day, time: schedule.time_of_day })
      if after < slot { return slot }
    }

    day = try day.plus_days(1)
  }
}

fn first_reached(clocks: Zone, wall: LocalTime) -> Moment {
  match clocks.to_moment(wall) {
    :unique(moment) | :ambiguous(moment, _) => moment
    :skipped(before_jump, _) => clocks.next_change(before_jump) else panic("the clocks jump")
  }
}
