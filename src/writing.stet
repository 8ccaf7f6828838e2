// An editor writes an episode as a draft, posts it, and can correct it afterwards.
import calls { Edit, Seen }
import server/backend { Now, Staff, Tx, User }
import ../share/episode { Manuscript, minutes_to_read }
import ./access
import ./posting
import ./posting_spec { due_slots, is_due, leaves_other_drafts }
import ./state { Draft, Episode, sealed, State }

pub data DraftTitle { key id: Text, title: Text }

// A draft, and the number that it would be posted as.
pub data ShownDraft { id: Text, manuscript: Manuscript, number: Int }

// Leaves out those that are queued.
export query draft_titles(staff: Staff, db: State, serial_id: Text) -> List<DraftTitle> {
  queued = Set.of(access.queue(db, staff, serial_id).draft_ids)
  db.drafts.all()
    .under(serial_id)
    .keys()
    .filter(((_, id)) => not queued.has(id))
    .map(((_, id)) => DraftTitle { id, title: access.draft(db, staff, serial_id, id).title })
}

export query draft(staff: Staff, db: State, serial_id: Text, id: Text) -> ShownDraft {
  manuscript = access.draft(db, staff, serial_id, id)
  ShownDraft { id, manuscript, number: db.episodes.count_under(serial_id) + 1 }
}

export mutation add_draft(
  _: Staff,
  edit db: State,
  edit tx: Tx,
  serial_id: Text,
  manuscript: Manuscript,
) -> Text {
  claim if succeeds {
    db.drafts.row((serial_id, result)) == sealed(Draft { manuscript })
      and db.drafts.differs_only_at(old db.drafts, (serial_id, result))
  }

  _ = access.serial(db, serial_id)
  id = tx.new_id()
  db.drafts.insert((serial_id, id), sealed(Draft { manuscript }))
  id
}

export mutation change_draft(
  staff: Staff,
  edit db: State,
  now: Now,
  serial_id: Text,
  id: Text,
  change: Edit<Manuscript>,
) -> Manuscript {
  claim if succeeds { is_as_typed(result, change) }
  claim if succeeds {
    db.drafts.row((serial_id, id)) == sealed(Draft { manuscript: result })
      and leaves_other_drafts(id, old db, db, serial_id, now)
  }

  claim if is_due(old db, serial_id, id, now) { fails }

  posting.catch_up(edit db, serial_id, now)
  manuscript = change.over(access.draft(db, staff, serial_id, id))
  db.drafts.put((serial_id, id), sealed(Draft { manuscript }))
  manuscript
}

export mutation delete_draft(
  staff: Staff,
  edit db: State,
  now: Now,
  serial_id: Text,
  seen: Seen<ShownDraft>,
) {
  claim if is_due(old db, serial_id, seen.value.id, now) { fails }

  posting.catch_up(edit db, serial_id, now)
  seen.check_unchanged(draft(staff, db, serial_id, seen.value.id))
  posting.remove_draft(edit db, serial_id, seen.value.id)
}

// Posting uses the draft up, so two editors can't both post it.
export mutation post(
  staff: Staff,
  edit db: State,
  edit tx: Tx,
  serial_id: Text,
  seen: Seen<ShownDraft>,
) {
  // The episode gets the text that the editor saw, and the only others are from slots that had
  // come.
  spec count = (old db).episodes.count_in(:under(serial_id))
  spec key = (serial_id, seen.value.number)
  claim if succeeds {
    db.texts.row(key) == sealed(seen.value.manuscript.body)
      and key.1 == count + due_slots(old db, serial_id, tx.now).size + 1
      and every other: (Text, Int) {
        db.texts.row(other) == (old db).texts.row(other)
          or ((old db).texts.row(other) is none
            and other.0 == serial_id
            and count < other.1 <= key.1)
      }
  }

  claim if succeeds {
    db.episodes.row(key) is some(listed) and describes(listed, seen.value.manuscript)
  }

  claim if succeeds {
    db.drafts.row((serial_id, seen.value.id)) is none
      and leaves_other_drafts(seen.value.id, old db, db, serial_id, tx.now)
  }

  posting.catch_up(edit db, serial_id, tx.now)
  current = draft(staff, db, serial_id, seen.value.id)
  seen.check_unchanged(current)
  posting.add_episode(edit db, serial_id, current.manuscript, tx.now)
  posting.remove_draft(edit db, serial_id, current.id)
}

export query posted(staff: Staff, db: State, serial_id: Text, number: Int) -> Manuscript {
  title = access.episode(db, serial_id, number).title
  body = access.text(db, User.of_staff(staff), serial_id, number) else fail calls.not_found()
  Manuscript { title, body }
}

export mutation correct(
  staff: Staff,
  edit db: State,
  serial_id: Text,
  number: Int,
  change: Edit<Manuscript>,
) -> Manuscript {
  claim if succeeds { is_as_typed(result, change) }
  claim if succeeds {
    db.texts.row((serial_id, number)) == sealed(result.body)
      and db.texts.differs_only_at(old db.texts, (serial_id, number))
  }

  claim if succeeds {
    db.episodes.row((serial_id, number)) is some(listed) and describes(listed, result)
  }

  manuscript = change.over(posted(staff, db, serial_id, number))
  Manuscript { title, body } = manuscript
  saved = access.episode(db, serial_id, number)
  db.episodes.put((serial_id, number), Episode { ..saved, title, minutes: minutes_to_read(body) })
  db.texts.put((serial_id, number), sealed(body))
  manuscript
}

// An Edit only gives what was typed to a caller that has the value that was edited.
spec fn is_as_typed(manuscript: Manuscript, change: Edit<Manuscript>) -> Bool {
  any edited: Manuscript { change.over(edited) returns typed and typed == manuscript }
}

// Every reader sees an Episode, so all that it takes from the text is the reading time.
spec fn describes(listed: Episode, manuscript: Manuscript) -> Bool {
  listed.title == manuscript.title and listed.minutes == minutes_to_read(manuscript.body)
}
