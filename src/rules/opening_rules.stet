// The rules about opening an episode, with a pass or as a sample. They share no code with the
// mutations that do so, so that they'd catch a mistake in those.
import server/saved_state { Tx }
import ../state { State }

pub fn openings_stay(before: State, after: State, edit tx: Tx) {
  holds = after.openings.all_old_rows(before.openings, _ => false)

  kept = tx.keeps_rule("an opened episode stays open for good", holds)
  proved require kept
}

pub fn readers_open_for_themselves(before: State, after: State, edit tx: Tx) {
  holds = after.openings.all_changes(before.openings, (key, _, new_opening) => {
    opening = new_opening else return true
    key.0 == tx.user_id and opening.reader_id == tx.user_id
  })

  kept = tx.keeps_rule("nobody opens an episode for someone else", holds)
  proved require kept
}

// A sample may reach past what has been posted.
pub fn only_posted_episodes_open(before: State, after: State, edit tx: Tx) {
  holds = after.openings.all_changes(before.openings, (key, _, opening) => {
    opening is none or before.episodes.has((key.1, key.2))
  })

  kept = tx.keeps_rule("only a posted episode is opened", holds)
  proved require kept
}

pub fn samples_take_no_pass(before: State, after: State, edit tx: Tx) {
  holds = after.openings.all_changes(before.openings, (key, _, opening) => {
    opening is none or opening?.paid_with == :sample or not is_sample(before, key.1, key.2)
  })

  kept = tx.keeps_rule("no pass is spent on a sample episode", holds)
  proved require kept
}

pub fn only_samples_need_no_pass(before: State, after: State, edit tx: Tx) {
  holds = after.openings.all_changes(before.openings, (key, _, opening) => {
    opening?.paid_with != :sample or is_sample(before, key.1, key.2)
  })

  kept = tx.keeps_rule("only a sample episode opens without a pass", holds)
  proved require kept
}

fn is_sample(db: State, serial_id: Str, number: Int) -> Bool {
  serial = db.serials.get(serial_id) else return false
  1 <= number <= serial.details.sample
}
