// How a draft becomes an episode, by hand or at its slot.
import server/backend { Tx }
import server/jobs
import server/private_rows
import ../share/episode { Manuscript, minutes_to_read }
import ./posting_spec {
  adds_just_episodes, due_slots, posts_as_saved, queued_ids, removes_just_drafts,
}
import ./slots
import ./state { database, Episode, Queue, sealed, State }

// Runs until the server stops. It acts for nobody, so no editor's account can stop it.
pub fn post_on_schedule() {
  jobs.when_due(database, db => db.queues.times(it => it.next_slot), post_next)
}

// Each slot has its own change, since all that a long outage missed might not fit in one.
fn post_next(edit db: State, edit tx: Tx, serial_id: Str) {
  // It posts one episode if a slot has come, and none otherwise.
  claim if (old db).queues.row(serial_id) is some(was)
      and slots.of_first_draft(was) is some(first) {
    db.episodes.count_in(:under(serial_id))
      == (old db).episodes.count_in(:under(serial_id)) + Int(first <= tx.now)
  }

  queue = db.queues.get(serial_id) else panic("a row that's due is there")
  slot = slots.of_first_draft(queue) else panic("a queue that's due has a slot")
  catch_up(edit db, serial_id, min(slot, tx.now))
}

// Posts a draft for each slot up to `through`. The job above may run late, so a mutation calls this
// before it changes anything that a slot goes by. `State.rules` refuses one that doesn't.
pub fn catch_up(edit db: State, serial_id: Str, through: Moment) {
  spec used = due_slots(old db, serial_id, through)
  spec first_ids = queued_ids(old db, serial_id)[..used.size]
  claim adds_just_episodes(used, old db, db, serial_id)
  claim posts_as_saved(first_ids, old db, db, serial_id)
  claim removes_just_drafts(first_ids, old db, db, serial_id)

  // This says the same slot by slot, as `State.rules` asks.
  spec posted_count = (old db).episodes.count_in(:under(serial_id))
  claim every i in 0..used.size {
    db.drafts.row((serial_id, queued_ids(old db, serial_id)[i])) is none
      and db.serials.row(serial_id) is some(serial)
      and db.episodes.row((serial_id, posted_count + 1 + i)) is some(episode)
      and episode.posted_at == used[i]
      and episode.free_from == used[i] + 24h * serial.details.new_days
  }

  claim match (old db).queues.row(serial_id) {
    some(was) => db.queues.row(serial_id) is some(left)
      and left.schedule == was.schedule
      and left.draft_ids == was.draft_ids[used.size..]
      and left.settled_at == max(was.settled_at, through)
    none => db.queues.row(serial_id) is none
  }

  claim db.queues.differs_only_at(old db.queues, serial_id)

  queue = db.queues.get(serial_id) else return
  settled_at = max(queue.settled_at, through)
  due = slots.of_drafts(queue, through: settled_at)
  for done, slot in due {
    invariant adds_just_episodes(due[..done], old db, db, serial_id)
    invariant posts_as_saved(queue.draft_ids[..done], old db, db, serial_id)
    invariant removes_just_drafts(queue.draft_ids[..done], old db, db, serial_id)

    key = (Text(serial_id), queue.draft_ids[done])
    stored = db.drafts.get(key) else panic("a queued draft is there")
    draft = stored.read(private_rows.read_as(stored.owner)) else never
    prove (old db).drafts.row(key) == stored
    add_episode(edit db, serial_id, draft.manuscript, slot)
    db.drafts.remove(key)
  }

  db.queues.put(serial_id, Queue { ..queue, draft_ids: queue.draft_ids[due.size..], settled_at })
}

pub fn add_episode(edit db: State, serial_id: Str, manuscript: Manuscript, posted_at: Moment) {
  spec key = (Text(serial_id), (old db).episodes.count_in(:under(serial_id)) + 1)
  claim db.episodes.count_in(:under(serial_id)) == key.1
  claim (old db).episodes.row(key) is none and db.episodes.differs_only_at(old db.episodes, key)
  claim (old db).texts.row(key) is none and db.texts.differs_only_at(old db.texts, key)
  claim db.texts.row(key) == sealed(manuscript.body)
  claim db.episodes.row(key) is some(added)
    and db.serials.row(serial_id) is some(its_serial)
    and added.title == manuscript.title
    and added.minutes == minutes_to_read(manuscript.body)
    and added.posted_at == posted_at
    and added.free_from == posted_at + 24h * its_serial.details.new_days

  serial = db.serials.get(serial_id) else panic("a draft's serial is never removed")
  number = db.episodes.count_under(serial_id) + 1
  episode = Episode {
    title: manuscript.title,
    minutes: minutes_to_read(manuscript.body),
    posted_at,
    free_from: posted_at + 24h * serial.details.new_days,
  }

  db.episodes.insert((serial_id, number), episode)
  db.texts.insert((serial_id, number), sealed(manuscript.body))
}

pub fn remove_draft(edit db: State, serial_id: Str, id: Str) {
  db.drafts.remove((serial_id, id))
  unqueue(edit db, serial_id, id)
}

pub fn unqueue(edit db: State, serial_id: Str, id: Str) {
  var queue = db.queues.get(serial_id) else return
  queue.draft_ids.retain(other => other != id)
  db.queues.put(serial_id, queue)
}
