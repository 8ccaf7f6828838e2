import ../share/schedule { Weekday, Weekdays }

fn weekly(weekdays: Weekdays, clock: Str, zone_name: Str = "America/New_York") -> Schedule {
  Schedule { weekdays, time_of_day: time.TimeOfDay.parse(clock) else never, zone: zone_name }
}

// Times are in UTC.
fn next_two(schedule: Schedule, after: Str) -> List<Text> {
  first = next_slot(schedule, time.parse(after) else never) else return []
  [some(first), next_slot(schedule, first)].filter_map(slot => zone.format("%F %R", try slot))
}

test "slots keep their local time when the clocks change" {
  expect next_two(weekly([:thursday, :monday, :monday], "18:00"), "2027-03-09T12:00:00Z")
    == ["2027-03-11 23:00", "2027-03-15 22:00"]
}

test "a slot is next until its very moment" {
  schedule = weekly([:thursday], "18:00")
  expect next_two(schedule, "2027-03-11T22:59:59.999Z")[0] == "2027-03-11 23:00"
  expect next_two(schedule, "2027-03-11T23:00:00Z")[0] == "2027-03-18 22:00"
}

test "a skipped time falls as the clocks jump, even into the next day" {
  expect next_two(weekly([:sunday], "02:30"), "2027-03-09T12:00:00Z")
    == ["2027-03-14 07:00", "2027-03-21 06:30"]
  expect next_two(weekly([:saturday, :sunday], "23:30", "America/Nuuk"), "2027-03-27T12:00:00Z")
    == ["2027-03-28 01:00", "2027-03-29 00:30"]
}

test "a repeated time counts the first time only" {
  schedule = weekly([:sunday], "01:30")
  expect next_two(schedule, "2027-11-06T12:00:00Z") == ["2027-11-07 05:30", "2027-11-14 06:30"]

  // The clocks have gone back, and show 01:10.
  expect next_two(schedule, "2027-11-07T06:10:00Z")[0] == "2027-11-14 06:30"
}

test "the weekday and the first date are the zone's, and that date can have a slot" {
  var schedule = weekly([:thursday], "06:00", "Asia/Tokyo")
  for (date, slot) in [
    ("2020-01-01", "2027-03-10 21:00"),
    ("2027-03-25", "2027-03-24 21:00"),
    ("2027-03-26", "2027-03-31 21:00"),
  ] {
    schedule.not_before = time.Date.parse(date)
    expect next_two(schedule, "2027-03-09T12:00:00Z")[0] == slot
  }
}

test "there's no slot in an unknown zone, or past the calendar's end" {
  expect next_two(weekly([:monday], "18:00", each("Mars/Olympus", "")), "2027-03-09T12:00:00Z")
    == []
  last_friday = Schedule { ..weekly([:monday], "18:00"), not_before: time.Date.of(9999, 12, 31) }
  expect next_two(last_friday, "2027-03-09T12:00:00Z") == []
}

// Cron treats clock changes as a schedule does, and was written by someone else.
test "every zone's slots agree with cron's around its clock changes" {
  set_time_limit(2m)
  for name in tzdata.names() {
    clocks = tzdata.load(name) else never
    var change = time.parse("2027-01-01T00:00:00Z") else never
    for _ in 0..2 {
      change = clocks.next_change(change) else change
      for (hour, minute) in [(0, 0), (1, 30), (2, 15), (3, 0), (23, 30)] {
        cron = zone.parse_cron("{minute} {hour} * * fri,sat,sun")
        schedule =
          weekly([:friday, :saturday, :sunday], "{hour.zero_pad(2)}:{minute.zero_pad(2)}", name)
        for after in [change - 25h, change - 2h, change - 1ms, change, change + 24h] {
          expect next_slot(schedule, after) == cron.next(clocks, after)
        }
      }
    }
  }
}
