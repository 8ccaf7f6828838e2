// The words in which claims say what a reader holds. They read the saved rows themselves, and share
// no code with what they judge, so don't merge them with wallet.stet or access.stet.
import ./passes
import ./state { State }

// When a reader's next free pass arrives, or arrived. It's none if there's no such serial.
pub spec fn free_pass_due(db: State, reader_id: Str, serial_id: Str) -> Moment? {
  serial = db.serials.row(serial_id) else return none
  db.waits.row((reader_id, serial_id))?.until else serial.created_at
}

pub spec fn holds_free_pass(
  db: State,
  reader_id: Str,
  serial_id: Str,
  now: Moment,
  expiry: Moment,
) -> Bool {
  db.serials.row(serial_id) is some(serial)
    and free_pass_due(db, reader_id, serial_id) is some(due)
    and passes.ends_current_period(expiry, due, serial.details.wait_hours, now)
}
