// The rules about queues and their slots.
import server/saved_state { Checks, Tx }
import ../slots
import ../state { State }

// `episode_rules.new_episodes_are_dated` has the episode's dates. Rules can't look inside a draft,
// so it's a claim on `posting.catch_up` that covers its words.
pub fn each_slot_posts_a_draft(before: State, after: State, edit tx: Tx) {
  holds = after.queues.all_changes(before.queues, (serial_id, old_queue, _) => {
    queue = old_queue else return true
    used = used_slots(before, after, serial_id)
    posted_count = before.episodes.count_under(serial_id)
    queue.draft_ids[..used.size].all(id => not after.drafts.has((serial_id, id)))
      and after.episodes.count_under(serial_id) >= posted_count + used.size
  })

  kept = tx.keeps_rule("each slot posts the first queued draft", holds)
  proved require kept
}

// A clock that's set back mustn't bring a slot round again.
pub fn no_slot_is_early_or_repeated(before: State, after: State, edit tx: Tx) {
  holds = after.queues.all_changes(before.queues, (_, old_queue, new_queue) => {
    was = old_queue else return true
    new_queue is some(queue) and was.settled_at <= queue.settled_at <= max(was.settled_at, tx.now)
  })

  kept = tx.keeps_rule("no slot comes early or twice", holds)
  proved require kept
}

pub fn edits_only_affect_later_slots(before: State, after: State, edit tx: Tx) {
  holds = catches_up_first(before, after, tx.now) or only_follows_schedules(before, after)

  kept = tx.keeps_rule("an edit only affects the slots after it", holds)
  proved require kept
}

pub fn queues_have_their_own_drafts(before: State, after: State, edit checks: Checks) {
  holds = after.queues.all_changes(before.queues, (serial_id, old_queue, new_queue) => {
    queue = new_queue else return true
    queue.draft_ids.all(
      id => after.drafts.has((serial_id, id)) or old_queue?.draft_ids.has(id) == true
    )
  })
    and after.drafts.all_changes(before.drafts, (key, _, draft) => {
      draft is not none or after.queues.get(key.0)?.draft_ids.has(key.1) != true
    })

  kept = checks.keeps_rule("a queue has only its own serial's drafts", holds)
  proved require kept
}

// ## What a change does to a queue

// The slots that a change settles, and that had a draft waiting.
pub fn used_slots(before: State, after: State, serial_id: Str) -> List<Moment> {
  old_queue = before.queues.get(serial_id) else return []
  new_queue = after.queues.get(serial_id) else return []
  slots.of_drafts(old_queue, through: new_queue.settled_at)
}

fn is_for_a_slot(before: State, after: State, episode: (Text, Int)) -> Bool {
  (serial_id, number) = episode
  posted_count = before.episodes.count_under(serial_id)
  posted_count < number <= posted_count + used_slots(before, after, serial_id).size
}

// Whether all that a change does to serials is to post queued drafts at their slots.
pub fn only_follows_schedules(before: State, after: State) -> Bool {
  after.serials.all_changes(before.serials, (_, _, _) => false)
    and after.queues.all_changes(before.queues, (serial_id, old_queue, new_queue) => {
      (some(was), some(left)) = (old_queue, new_queue) else return false
      left.schedule == was.schedule
        and left.draft_ids == was.draft_ids[used_slots(before, after, serial_id).size..]
    })
    and after.drafts.all_changes(before.drafts, (key, _, draft) => {
      queue = before.queues.get(key.0) else return false
      draft is none and queue.draft_ids[..used_slots(before, after, key.0).size].has(key.1)
    })
    and after.episodes.all_changes(before.episodes, (key, old_episode, _) => {
      old_episode is none and is_for_a_slot(before, after, key)
    })
    and after.texts.all_changes(before.texts, (key, old_text, _) => {
      old_text is none and is_for_a_slot(before, after, key)
    })
}

// Whether each serial that a change edits has had all its slots up to now. A new draft or a
// correction makes no difference to a slot.
fn catches_up_first(before: State, after: State, now: Moment) -> Bool {
  after.serials.all_changes(before.serials, (id, old_serial, _) => {
    old_serial is none or is_settled(after, id, now)
  })
    and after.queues.all_changes(before.queues, (id, _, _) => is_settled(after, id, now))
    and after.drafts.all_changes(before.drafts, (key, old_draft, _) => {
      old_draft is none or is_settled(after, key.0, now)
    })
    and after.episodes.all_changes(before.episodes, (key, old_episode, _) => {
      old_episode is not none or is_settled(after, key.0, now)
    })
}

fn is_settled(db: State, serial_id: Str, now: Moment) -> Bool {
  queue = db.queues.get(serial_id) else return true
  now <= queue.settled_at
}
