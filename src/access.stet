// Who may see and do what. Queries and mutations get their rows from these functions, and don't
// test the user themselves. An export that's only for editors takes `Staff`.
import calls
import ./state { Serial, State }

// Everyone who is signed in may see every serial.
pub fn serial(db: State, id: Str) -> Serial {
  db.serials.get(id) else fail calls.not_found("There's no such serial.")
}
