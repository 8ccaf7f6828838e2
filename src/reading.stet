// Reading an episode, and keeping one's place.
import calls
import server/backend { Now, User }
import server/private_rows { Private }
import ../share/episode { Body }
import ./access
import ./access_spec
import ./library { ListedEpisode }
import ./state { Opening, State }

pub data EpisodePage {
  serial_title: Text,
  episode: ListedEpisode,
  next: ListedEpisode?,
  next_comes_at: Moment?,  // only for the latest episode
}

export query episode_page(
  user: User,
  db: State,
  now: Now,
  serial_id: Text,
  number: Int,
) -> EpisodePage {
  episode = library.listed(db, user, serial_id, number, now)
  has_next = db.episodes.has((serial_id, number + 1))
  EpisodePage {
    serial_title: access.serial(db, serial_id).details.title,
    episode,
    next: if has_next { library.listed(db, user, serial_id, number + 1, now) } else { none },
    next_comes_at: if has_next { none } else { access.next_episode_at(db, serial_id) },
  }
}

// Gives none until a reader has opened the episode, even if it's in the sample. It's apart from the
// query above, which an open page runs every few seconds since it takes the time.
export query text(user: User, db: State, serial_id: Text, number: Int) -> Text? {
  // Editors and those who have opened the episode get its text, and nobody else does.
  claim succeeds
    and (result is not none)
      == (access_spec.may_have_text(db, user, serial_id, number)
        and db.texts.row((serial_id, number)) is not none)

  // It's the text that's saved for that episode.
  claim if succeeds and result is some(given) {
    Body.of(given) is some(body)
      and db.texts.row((serial_id, number)) is some(saved)
      and saved == Private(saved.owner, body)
  }

  access.text(db, user, serial_id, number)
}

// The page calls this when a reader goes to a sample episode, and only then gets its text.
export mutation open_sample(user: User, edit db: State, now: Now, serial_id: Text, number: Int) {
  spec key = (user.id, serial_id, number)
  spec could_have_text = access_spec.may_have_text(old db, user, serial_id, number)
  claim succeeds
    == ((old db).episodes.row((serial_id, number)) is not none
      and (could_have_text or access_spec.is_sample(old db, serial_id, number)))

  // A reader keeps it, whatever becomes of the sample. An editor's call opens nothing.
  claim if succeeds and not could_have_text {
    db.openings.row(key) == Opening { reader_id: user.id, paid_with: :sample, opened_at: now }
  } else {
    db.openings.row(key) == (old db).openings.row(key)
  }

  // It opens nothing else, spends no pass and starts no wait.
  claim db.openings.differs_only_at(old db.openings, key)
    and identical(db, State { ..old db, openings: db.openings })

  _ = access.episode(db, serial_id, number)
  if access.may_have_text(db, user, serial_id, number) { return }
  if not access.is_sample(db, serial_id, number) {
    fail calls.forbidden("That episode isn't in the sample.")
  }

  opening = Opening { reader_id: user.id, paid_with: :sample, opened_at: now }
  db.openings.insert((user.id, serial_id, number), opening)
}

export mutation set_bookmark(user: User, edit db: State, serial_id: Text, number: Int) {
  claim succeeds
    == ((old db).episodes.row((serial_id, number)) is not none
      and access_spec.may_have_text(old db, user, serial_id, number))
  claim if succeeds { db.bookmarks.row((user.id, serial_id)) == number }
  claim db.bookmarks.differs_only_at(old db.bookmarks, (user.id, serial_id))
    and identical(db, State { ..old db, bookmarks: db.bookmarks })

  _ = access.episode(db, serial_id, number)
  if not access.may_have_text(db, user, serial_id, number) {
    fail calls.forbidden("You haven't opened that episode.")
  }

  db.bookmarks.put((user.id, serial_id), number)
}
