// The words that the claims about slots use.
import ../share/episode { Manuscript }
import ./slots
import ./state { Draft, sealed, State }

pub spec fn queued_ids(db: State, serial_id: Str) -> [Text] {
  if db.queues.row(serial_id) is some(queue) { queue.draft_ids } else { [] }
}

// When the first queued draft is to be posted.
pub spec fn first_slot(db: State, serial_id: Str) -> Moment? {
  slots.of_first_draft(try db.queues.row(serial_id))
}

// The slots that have come by `now` and are still to be posted, one for each of the first drafts.
pub spec fn due_slots(db: State, serial_id: Str, now: Moment) -> [Moment] {
  queue = db.queues.row(serial_id) else return []
  slots.of_drafts(queue, through: max(queue.settled_at, now))
}

// The serial has one more episode for each slot, dated by it, and no other episode has changed.
pub spec fn adds_just_episodes(
  used: [Moment],
  before: State,
  after: State,
  serial_id: Str,
) -> Bool {
  count = before.episodes.count_in(:under(serial_id))
  after.episodes.count_in(:under(serial_id)) == count + used.size and every key: (Text, Int) {
    if key.0 == serial_id and count < key.1 <= count + used.size {
      before.episodes.row(key) is none
        and before.texts.row(key) is none
        and after.texts.row(key) is not none
        and before.serials.row(serial_id) is some(serial)
        and after.episodes.row(key) is some(episode)
        and episode.posted_at == used[key.1 - count - 1]
        and episode.free_from == episode.posted_at + 24h * serial.details.new_days
    } else {
      after.episodes.row(key) == before.episodes.row(key)
        and after.texts.row(key) == before.texts.row(key)
    }
  }
}

pub spec fn removes_just_drafts(ids: [Text], before: State, after: State, serial_id: Str) -> Bool {
  every key: (Text, Text) {
    if key.0 == serial_id and ids.has(key.1) {
      after.drafts.row(key) is none
    } else {
      after.drafts.row(key) == before.drafts.row(key)
    }
  }
}

// The serial's next episodes have these drafts' titles and texts, in order.
pub spec fn posts_as_saved(ids: [Text], before: State, after: State, serial_id: Str) -> Bool {
  count = before.episodes.count_in(:under(serial_id))
  every number: Int, manuscript: Manuscript {
    if count < number <= count + ids.size
        and before.drafts.row((serial_id, ids[number - count - 1]))
          == sealed(Draft { manuscript }) {
      after.texts.row((serial_id, number)) == sealed(manuscript.body)
        and after.episodes.row((serial_id, number))?.title == manuscript.title
    }
  }
}

pub spec fn is_due(db: State, serial_id: Str, id: Str, now: Moment) -> Bool {
  queued_ids(db, serial_id)[..due_slots(db, serial_id, now).size].has(id)
}

// Apart from this draft, only those whose slots had come have changed, and they've gone.
pub spec fn leaves_other_drafts(
  id: Str,
  before: State,
  after: State,
  serial_id: Str,
  now: Moment,
) -> Bool {
  every key: (Text, Text) {
    if key.0 == serial_id and is_due(before, serial_id, key.1, now) {
      after.drafts.row(key) is none
    } else {
      (key.0 == serial_id and key.1 == id) or after.drafts.row(key) == before.drafts.row(key)
    }
  }
}

// The queue as it stands once the slots that have come by `now` are posted.
pub spec fn still_queued(db: State, serial_id: Str, now: Moment) -> [Text] {
  queued_ids(db, serial_id)[due_slots(db, serial_id, now).size..]
}
