// How a draft leaves its queue.
import ./state { State }

pub fn remove_draft(edit db: State, serial_id: Str, id: Str) {
  db.drafts.remove((serial_id, id))
  unqueue(edit db, serial_id, id)
}

pub fn unqueue(edit db: State, serial_id: Str, id: Str) {
  var queue = db.queues.get(serial_id) else return
  queue.draft_ids.retain(other => other != id)
  db.queues.put(serial_id, queue)
}
