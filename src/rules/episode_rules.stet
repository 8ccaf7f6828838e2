// The rules about posted episodes, whether an editor or a slot posts them.
import server/saved_state { Checks, Tx }
import ../state { Episode, Serial, State }
import ./queue_rules

pub fn posted_episodes_stay(before: State, after: State, edit tx: Tx) {
  holds = after.texts.all_changes(before.texts, (_, _, text) => text is not none)
    and after.episodes.all_changes(before.episodes, (_, old_episode, new_episode) => {
      posted = old_episode else return true
      new_episode?.free_from == posted.free_from
    })

  kept = tx.keeps_rule("a posted episode stays, and so does its date", holds)
  proved require kept
}

// Slots take time to work out, and one change may make up many. So this judges all of a serial's
// new episodes at once, when it comes to the latest. `numbers_have_no_gaps` sees that there is one.
pub fn new_episodes_are_dated(before: State, after: State, edit tx: Tx) {
  holds = after.episodes.all_changes(before.episodes, (key, old_episode, _) => {
    is_latest = old_episode is none and key.1 == after.episodes.count_under(key.0)
    not is_latest or dates_each_new_episode(before, after, key.0, tx.now)
  })

  kept = tx.keeps_rule("an episode is new for as long as its serial says", holds)
  proved require kept
}

// The slots' episodes come first, and go by the serial as it was. Any others are posted by hand.
fn dates_each_new_episode(before: State, after: State, serial_id: Str, now: Moment) -> Bool {
  used = queue_rules.used_slots(before, after, serial_id)
  posted_count = before.episodes.count_under(serial_id)
  every number in posted_count + 1..=after.episodes.count_under(serial_id) {
    after.episodes.get((serial_id, number)) is some(episode)
      and match used.get(number - posted_count - 1) {
        some(slot) => is_new_from(slot, episode, before.serials.get(serial_id))
        none => is_new_from(now, episode, after.serials.get(serial_id))
      }
  }
}

fn is_new_from(moment: Moment, episode: Episode, serial: Serial?) -> Bool {
  new_days = serial?.details.new_days else return false
  episode.posted_at == moment and episode.free_from == moment + 24h * new_days
}

// Other rules see that no serial or text is removed, so this only looks at new episodes.
pub fn episodes_are_whole(before: State, after: State, edit checks: Checks) {
  holds = after.episodes.all_changes(before.episodes, (key, old_episode, _) => {
    old_episode is not none or (after.serials.has(key.0) and after.texts.has(key))
  })

  kept = checks.keeps_rule("an episode has a serial and a text", holds)
  proved require kept
}

// A serial's numbers all differ, so there's no gap if each is from 1 to how many there are.
pub fn numbers_have_no_gaps(before: State, after: State, edit checks: Checks) {
  holds = after.episodes.all_changes(before.episodes, (key, old_episode, _) => {
    old_episode is not none or 1 <= key.1 <= after.episodes.count_under(key.0)
  })

  kept = checks.keeps_rule("episode numbers have no gaps", holds)
  proved require kept
}
