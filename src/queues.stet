// An editor puts a serial's drafts in the order that its schedule is to post them.
import calls
import server/backend { Now, Staff }
import ../share/schedule { Schedule }
import ./access
import ./posting
import ./posting_spec { is_due, queued_ids, still_queued }
import ./slots
import ./state { State }

// A draft, with the number and slot that it would get.
pub data QueuedDraft { key id: Text, title: Text, number: Int, slot: Moment? }

pub data ShownQueue { schedule: Schedule?, drafts: List<QueuedDraft> }

export query of_serial(staff: Staff, db: State, serial_id: Text) -> ShownQueue {
  queue = access.queue(db, staff, serial_id)
  given = slots.of_drafts(queue)
  posted_count = db.episodes.count_under(serial_id)
  drafts = List.filled_by(queue.draft_ids.size, i => QueuedDraft {
    id: queue.draft_ids[i],
    title: access.draft(db, staff, serial_id, queue.draft_ids[i]).title,
    number: posted_count + 1 + i,
    slot: given.get(i),
  })

  ShownQueue { schedule: queue.schedule, drafts }
}

export mutation add(staff: Staff, edit db: State, now: Now, serial_id: Text, id: Text) {
  spec waiting = still_queued(old db, serial_id, now)
  claim if (old db).serials.row(serial_id) is not none {
    succeeds
      == ((old db).drafts.row((serial_id, id)) is not none
        and not is_due(old db, serial_id, id, now))
  }

  claim if succeeds {
    queued_ids(db, serial_id) == if waiting.has(id) { waiting } else { waiting + [id] }
  }

  posting.catch_up(edit db, serial_id, now)
  _ = access.draft(db, staff, serial_id, id)
  var queue = access.queue(db, staff, serial_id)
  if queue.draft_ids.has(id) { return }
  queue.draft_ids.push(id)
  queue.settled_at = max(queue.settled_at, now)
  db.queues.put(serial_id, queue)
}

// Puts a draft just ahead of another, or at the end. It goes by ids, since positions shift at each
// slot.
export mutation move(
  staff: Staff,
  edit db: State,
  now: Now,
  serial_id: Text,
  id: Text,
  ahead_of: Text?,
) {
  spec waiting = still_queued(old db, serial_id, now)
  claim if is_due(old db, serial_id, id, now) { fails }

  // No draft is lost from the queue, or slipped into it.
  claim if succeeds { is_permutation(queued_ids(db, serial_id), waiting) }

  posting.catch_up(edit db, serial_id, now)
  _ = access.draft(db, staff, serial_id, id)
  var queue = access.queue(db, staff, serial_id)
  from = queue.draft_ids.find(id) else fail calls.invalid("That draft is no longer in the queue.")
  _ = queue.draft_ids.remove(from)
  to = match ahead_of {
    some(other) => queue.draft_ids.find(other) else fail calls.invalid(
      "The queue has changed, so nothing was moved. Check it and try again."
    )
    none => queue.draft_ids.size
  }

  queue.draft_ids.insert(to, id)
  db.queues.put(serial_id, queue)
}

export mutation take_out(staff: Staff, edit db: State, now: Now, serial_id: Text, id: Text) {
  spec waiting = still_queued(old db, serial_id, now)
  claim if (old db).serials.row(serial_id) is not none {
    succeeds
      == ((old db).drafts.row((serial_id, id)) is not none
        and not is_due(old db, serial_id, id, now))
  }

  claim if succeeds {
    queued_ids(db, serial_id) == waiting.filter(other => other != id)
  }

  posting.catch_up(edit db, serial_id, now)
  _ = access.draft(db, staff, serial_id, id)
  posting.unqueue(edit db, serial_id, id)
}
