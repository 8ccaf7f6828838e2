// Reading an episode, and keeping one's place.
import calls
import server/backend { Now, User }
import ./access
import ./library { ListedEpisode }
import ./state { State }

pub data EpisodePage { serial_title: Text, episode: ListedEpisode, next: ListedEpisode? }

export query episode_page(
  user: User,
  db: State,
  now: Now,
  serial_id: Text,
  number: Int,
) -> EpisodePage {
  episode = library.listed(db, user, serial_id, number, now)
  has_next = db.episodes.has((serial_id, number + 1))
  EpisodePage {
    serial_title: access.serial(db, serial_id).details.title,
    episode,
    next: if has_next { library.listed(db, user, serial_id, number + 1, now) } else { none },
  }
}

// Gives none for a locked episode. It's apart from the query above, which an open page runs every
// few seconds since it takes the time.
export query text(user: User, db: State, serial_id: Text, number: Int) -> Text? {
  access.text(db, user, serial_id, number)
}

export mutation set_bookmark(user: User, edit db: State, serial_id: Text, number: Int) {
  _ = access.episode(db, serial_id, number)
  if not access.may_read(db, user, serial_id, number) {
    fail calls.forbidden("You haven't opened that episode.")
  }

  db.bookmarks.put((user.id, serial_id), number)
}
