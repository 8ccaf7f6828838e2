// What the claims mean by the four words that access.stet explains. These read the saved rows
// themselves. Don't merge them with its functions, or a mistake there would change the claims too.
import server/backend { User }
import ./roles { Role }
import ./state { State }

pub spec fn has_opened(db: State, reader_id: Str, serial_id: Str, number: Int) -> Bool {
  db.openings.row((reader_id, serial_id, number)) is not none
}

pub spec fn is_sample(db: State, serial_id: Str, number: Int) -> Bool {
  db.serials.row(serial_id) is some(serial) and 1 <= number <= serial.details.sample
}

pub spec fn may_have_text(db: State, user: User, serial_id: Str, number: Int) -> Bool {
  user.role >= Role.editor.rank() or has_opened(db, user.id, serial_id, number)
}

pub spec fn is_open(db: State, user: User, serial_id: Str, number: Int) -> Bool {
  may_have_text(db, user, serial_id, number) or is_sample(db, serial_id, number)
}
