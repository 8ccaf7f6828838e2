// What editors do to serials.
import calls { Edit }
import server/backend { Now, Staff, Tx }
import ../share/serial { SerialDetails }
import ./access
import ./posting
import ./state { Serial, State }

export mutation create(_: Staff, edit db: State, edit tx: Tx, details: SerialDetails) -> Text {
  id = tx.new_id()
  db.serials.insert(id, Serial { details, created_at: tx.now })
  id
}

export query details_of(_: Staff, db: State, id: Text) -> SerialDetails {
  access.serial(db, id).details
}

export mutation update(
  _: Staff,
  edit db: State,
  now: Now,
  id: Text,
  change: Edit<SerialDetails>,
) -> SerialDetails {
  posting.catch_up(edit db, id, now)
  saved = access.serial(db, id)
  details = change.over(saved.details)
  db.serials.put(id, Serial { ..saved, details })
  details
}

// How many readers have opened an episode with each kind of pass.
pub data EpisodeReaders { key number: Int, by_free_pass: Int, by_gift: Int }

export query readership(_: Staff, db: State, id: Text) -> List<EpisodeReaders> {
  db.episodes.all().under(id).keys().map(key => EpisodeReaders {
    number: key.1,
    by_free_pass: db.openings.count_by(it => it.by_free_pass, key),
    by_gift: db.openings.count_by(it => it.by_gift, key),
  })
}
