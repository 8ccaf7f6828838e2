// The rules about posted episodes, whether an editor or a slot posts them.
import server/saved_state { Checks, Tx }
import ../state { State }
import ./queue_rules

pub fn posted_episodes_stay(before: State, after: State, edit tx: Tx) {
  holds = after.texts.all_changes(before.texts, (_, _, text) => text is not none)
    and after.episodes.all_changes(before.episodes, (_, old_episode, new_episode) => {
      posted = old_episode else return true
      new_episode?.free_from == posted.free_from
    })

  kept = tx.keeps_rule("a posted episode stays, and so does its date", holds)
  proved require kept
}

// `queue_rules.each_slot_posts_a_draft` has the dates of those that aren't posted by hand.
pub fn new_episodes_are_dated(before: State, after: State, edit tx: Tx) {
  holds = after.episodes.all_changes(before.episodes, (key, old_episode, new_episode) => {
    if old_episode is not none { return true }

    // If the next episode is dated in the past, it has to be for a slot, and then so is this one.
    // So the slots are only worked out for the last, however many are being made up.
    next = (copy key.0, key.1 + 1)
    if not before.episodes.has(next)
        and after.episodes.get(next) is some(it)
        and it.posted_at < tx.now {
      return true
    }

    if queue_rules.is_for_a_slot(before, after, key) { return true }
    serial = after.serials.get(key.0) else return false
    new_episode?.posted_at == tx.now
      and new_episode?.free_from == tx.now + 24h * serial.details.new_days
  })

  kept = tx.keeps_rule("an episode is new for as long as its serial says", holds)
  proved require kept
}

// Other rules see that no serial or text is removed, so this only looks at new episodes.
pub fn episodes_are_whole(before: State, after: State, edit checks: Checks) {
  holds = after.episodes.all_changes(before.episodes, (key, old_episode, _) => {
    old_episode is not none or (after.serials.has(key.0) and after.texts.has(key))
  })

  kept = checks.keeps_rule("an episode has a serial and a text", holds)
  proved require kept
}

// A serial's numbers all differ, so there's no gap if each is from 1 to how many there are.
pub fn numbers_have_no_gaps(before: State, after: State, edit checks: Checks) {
  holds = after.episodes.all_changes(before.episodes, (key, old_episode, _) => {
    old_episode is not none or 1 <= key.1 <= after.episodes.count_under(key.0)
  })

  kept = checks.keeps_rule("episode numbers have no gaps", holds)
  proved require kept
}
