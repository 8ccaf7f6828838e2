// Who may see and do what. Queries and mutations get their rows from these functions, and don't
// test the user themselves. An export that's only for editors takes `Staff`.
import calls
import server/backend { Staff, User }
import server/private_rows
import ../share/episode { Body, Manuscript }
import ./roles { Role }
import ./state { Episode, Serial, State }

pub fn is_editor(user: User) -> Bool { user.role >= Role.editor.rank() }

// Everyone who is signed in may see every serial.
pub fn serial(db: State, id: Str) -> Serial {
  db.serials.get(id) else fail calls.not_found("There's no such serial.")
}

// They may also see every episode's title and dates.
pub fn episode(db: State, serial_id: Str, number: Int) -> Episode {
  db.episodes.get((serial_id, number)) else fail calls.not_found("There's no such episode.")
}

// Returns none if the episode is locked for this user. There's no other way to an episode's text.
pub fn text(db: State, user: User, serial_id: Str, number: Int) -> Body? {
  claim if result is not none { user.role >= Role.editor.rank() }

  if not is_editor(user) { return none }
  stored = try db.texts.get((serial_id, number))
  stored.read(private_rows.read_as(stored.owner))
}

// Only an editor has a `Staff` to pass.
pub fn draft(db: State, _: Staff, serial_id: Str, id: Str) -> Manuscript {
  stored = db.drafts.get((serial_id, id))
    else fail calls.not_found("That draft has been posted or deleted.")
  stored.read(private_rows.read_as(stored.owner))?.manuscript else never
}
