// An editor sets, changes or removes a serial's schedule.
import calls { Edit }
import tzdata
import server/backend { Now, Staff }
import ../share/schedule { Schedule }
import ./access
import ./posting
import ./slots
import ./state { Queue, State }

export query of_serial(staff: Staff, db: State, serial_id: Text) -> Schedule? {
  access.queue(db, staff, serial_id).schedule
}

export query zone_names(_: Staff) -> List<Text> { tzdata.names() }

// For a schedule that isn't saved yet.
export query next_slot(_: Staff, now: Now, schedule: Schedule) -> Moment? {
  slots.next_slot(schedule, now)
}

// A change to none removes the schedule.
export mutation set(
  staff: Staff,
  edit db: State,
  now: Now,
  serial_id: Text,
  change: Edit<Schedule?>,
) -> Schedule? {
  posting.catch_up(edit db, serial_id, now)
  queue = access.queue(db, staff, serial_id)
  schedule = change.over(queue.schedule)
  if schedule is some(given) and tzdata.load(given.zone) is none {
    fail calls.invalid("Choose a time zone from the list.", field: "zone")
  }

  // The slots that it would have given before now don't count.
  db.queues.put(serial_id, Queue { ..queue, schedule, settled_at: max(queue.settled_at, now) })
  schedule
}
