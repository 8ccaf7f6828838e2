// The serials, as someone who is browsing sees them.
import server/backend { User }
import ../share/serial { SerialDetails }
import ./access
import ./state { State }

pub data ShelvedSerial { key id: Text, details: SerialDetails }

// Gives the newest serial first.
export query shelf(_user: User, db: State) -> List<ShelvedSerial> {
  db.serials.all()
    .reversed()
    .keys()
    .map(id => ShelvedSerial { id, details: access.serial(db, id).details })
}

pub data SerialPage { details: SerialDetails }

export query serial_page(_user: User, db: State, id: Text) -> SerialPage {
  SerialPage { details: access.serial(db, id).details }
}
