// The rules about opening an episode, with a pass or as a sample. They share no code with the
// mutations that do so, so that they'd catch a mistake in those.
import server/saved_state { Tx }
import ../state { State }

pub fn openings_stay(before: State, after: State, edit tx: Tx) {
  holds = after.openings.all_old_rows(before.openings, _ => false)

  kept = tx.keeps_rule("an opened episode stays open for good", holds)
  proved require kept
}

// This holds for a pass and a sample alike. A sample may reach past what has been posted.
pub fn readers_open_posted_episodes(before: State, after: State, edit tx: Tx) {
  holds = after.openings.all_changes(before.openings, (key, _, new_opening) => {
    opening = new_opening else return true
    key.0 == tx.user_id and opening.reader_id == tx.user_id and before.episodes.has((key.1, key.2))
  })

  kept = tx.keeps_rule("a reader only opens a posted episode, and only for themselves", holds)
  proved require kept
}

pub fn just_samples_take_no_pass(before: State, after: State, edit tx: Tx) {
  holds = after.openings.all_changes(before.openings, (key, _, new_opening) => {
    opening = new_opening else return true
    (opening.paid_with == :sample) == is_sample(before, key.1, key.2)
  })

  kept = tx.keeps_rule("a sample episode takes no pass, and any other takes one", holds)
  proved require kept
}

fn is_sample(db: State, serial_id: Str, number: Int) -> Bool {
  serial = db.serials.get(serial_id) else return false
  1 <= number <= serial.details.sample
}
