// The serials, as someone who is browsing sees them.
import server/backend { User }
import ../share/serial { SerialDetails }
import ./access
import ./state { State }

pub data ShelvedSerial { key id: Text, details: SerialDetails }

// Gives the newest serial first.
export query shelf(_user: User, db: State) -> List<ShelvedSerial> {
  db.serials.all()
    .reversed()
    .keys()
    .map(id => ShelvedSerial { id, details: access.serial(db, id).details })
}

pub data ListedEpisode {
  key number: Int,
  title: Text,
  minutes: Int,
  posted_at: Moment,
  free_from: Moment,
}

pub data SerialPage { details: SerialDetails, episodes: List<ListedEpisode> }

export query serial_page(_user: User, db: State, id: Text) -> SerialPage {
  episodes = db.episodes.all().under(id).map(row => {
    state.Episode { title, minutes, posted_at, free_from } = row.value()
    ListedEpisode { number: row.key().1, title, minutes, posted_at, free_from }
  })

  SerialPage { details: access.serial(db, id).details, episodes }
}
