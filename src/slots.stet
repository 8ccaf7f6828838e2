// The moments that a schedule gives. These are rules about plain values, and know nothing of the
// store.
import time
import tzdata
import zone { LocalTime, Zone }
import ../share/schedule { Schedule }
import ./state { Queue }

// Returns the slot that each queued draft gets, in order, leaving out any that's after `through`.
pub fn of_drafts(queue: Queue, through: Moment? = none) -> List<Moment> {
  claim result.size <= queue.draft_ids.size
  claim every slot in result { queue.settled_at < slot and is_by(slot, through) }

  // They're the schedule's slots, with none left out.
  claim every i in 0..result.size { slot_after(queue, result, i) == result[i] }
  claim if result.size < queue.draft_ids.size
      and slot_after(queue, result, result.size) is some(slot) {
    not is_by(slot, through)
  }

  // The first is the one that the job waits for, and that readers are told of.
  claim if of_first_draft(queue) is some(first) and is_by(first, through) {
    result.size > 0 and result[0] == first
  } else {
    result.size == 0
  }

  // No two drafts share a slot.
  claim every j in 0..result.size, i in 0..j { result[i] < result[j] }

  schedule = queue.schedule else return []
  var found = List<Moment>()
  while found.size < queue.draft_ids.size {
    slot = next_slot(schedule, found.last() else queue.settled_at) else break
    if through is some(last) and last < slot { break }
    found.push(slot)
  }

  found
}

spec fn is_by(slot: Moment, through: Moment?) -> Bool {
  if through is some(last) { slot <= last } else { true }
}

// The schedule's next slot, once the first `count` of `taken` have passed.
spec fn slot_after(queue: Queue, taken: [Moment], count: Int) -> Moment? {
  next_slot(try queue.schedule, if count > 0 { taken[count - 1] } else { queue.settled_at })
}

// Readers are told this.
pub fn of_first_draft(queue: Queue) -> Moment? {
  if queue.draft_ids.is_empty() { none } else { next_slot(try queue.schedule, queue.settled_at) }
}

// Returns none if the zone isn't known, or if the calendar ends first, in the year 9999.
pub fn next_slot(schedule: Schedule, after: Moment) -> Moment? {
  claim if result is some(slot) { after < slot }

  clocks = try tzdata.load(schedule.zone)
  var day = clocks.to_local(after).date
  if schedule.not_before is some(first_day) and day < first_day { day = first_day }
  loop {
    if schedule.weekdays.any(weekday => weekday.number == day.weekday()) {
      slot = first_reached(clocks, LocalTime { date: day, time: schedule.time_of_day })
      if after < slot { return slot }
    }

    day = try day.plus_days(1)
  }
}

fn first_reached(clocks: Zone, wall: LocalTime) -> Moment {
  match clocks.to_moment(wall) {
    :unique(moment) | :ambiguous(moment, _) => moment
    :skipped(before_jump, _) => clocks.next_change(before_jump) else panic("the clocks jump")
  }
}
