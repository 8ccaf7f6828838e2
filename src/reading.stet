// Reading an episode, and keeping one's place.
import calls
import server/backend { Now, User }
import server/private_rows { Private }
import ../share/episode { Body }
import ./access
import ./library { ListedEpisode }
import ./roles { Role }
import ./state { State }

pub data EpisodePage { serial_title: Text, episode: ListedEpisode, next: ListedEpisode? }

export query episode_page(
  user: User,
  db: State,
  now: Now,
  serial_id: Text,
  number: Int,
) -> EpisodePage {
  episode = library.listed(db, user, serial_id, number, now)
  has_next = db.episodes.has((serial_id, number + 1))
  EpisodePage {
    serial_title: access.serial(db, serial_id).details.title,
    episode,
    next: if has_next { library.listed(db, user, serial_id, number + 1, now) } else { none },
  }
}

// Gives none for a locked episode. It's apart from the query above, which an open page runs every
// few seconds since it takes the time.
export query text(user: User, db: State, serial_id: Text, number: Int) -> Text? {
  // Everyone who may read the episode gets its text, and nobody else does.
  spec may_read =
    user.role >= Role.editor.rank() or db.openings.row((user.id, serial_id, number)) is not none
  claim succeeds
    and (result is not none) == (may_read and db.texts.row((serial_id, number)) is not none)

  // It's the text that's saved for that episode.
  claim if succeeds and result is some(given) {
    Body.of(given) is some(body)
      and db.texts.row((serial_id, number)) is some(saved)
      and saved == Private(saved.owner, body)
  }

  access.text(db, user, serial_id, number)
}

export mutation set_bookmark(user: User, edit db: State, serial_id: Text, number: Int) {
  _ = access.episode(db, serial_id, number)
  if not access.may_read(db, user, serial_id, number) {
    fail calls.forbidden("You haven't opened that episode.")
  }

  db.bookmarks.put((user.id, serial_id), number)
}
