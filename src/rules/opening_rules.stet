// The rules about opening an episode, with a pass or as a sample. They share no code with the
// mutations that do so, so that they'd catch a mistake in those.
import server/saved_state { Tx }
import ../state { State }

pub fn openings_stay(before: State, after: State, edit tx: Tx) {
  holds = after.openings.all_old_rows(before.openings, _ => false)

  kept = tx.keeps_rule("an opened episode stays open for good", holds)
  proved require kept
}

pub fn passes_are_good(before: State, after: State, edit tx: Tx) {
  holds = after.openings.all_changes(before.openings, (key, _, new_opening) => {
    opening = new_opening else return true
    (reader_id, serial_id, number) = key
    episode = before.episodes.get((serial_id, number)) else return false
    is_good = match opening.paid_with {
      :free => episode.free_from <= tx.now
      :gift(id) => is_good_gift(before, id, serial_id, tx.now)
      :sample => true  // `only_samples_need_no_pass` judges these.
    }

    is_good and reader_id == tx.user_id and opening.reader_id == tx.user_id
  })

  kept = tx.keeps_rule("a reader opens an episode with their own pass that's good for it", holds)
  proved require kept
}

fn is_good_gift(db: State, gift_id: Str, serial_id: Str, now: Moment) -> Bool {
  gift = db.gifts.get(gift_id) else return false
  now < gift.expires_at
    and not gift.is_taken_back
    and (gift.serial_id is none or gift.serial_id == serial_id)
}

pub fn samples_take_no_pass(before: State, after: State, edit tx: Tx) {
  holds = after.openings.all_changes(before.openings, (key, _, opening) => {
    opening is none or opening?.paid_with == :sample or not is_sample(before, key.1, key.2)
  })

  kept = tx.keeps_rule("no pass is spent on a sample episode", holds)
  proved require kept
}

pub fn only_samples_need_no_pass(before: State, after: State, edit tx: Tx) {
  holds = after.openings.all_changes(before.openings, (key, _, opening) => {
    opening?.paid_with != :sample or is_sample(before, key.1, key.2)
  })

  kept = tx.keeps_rule("only a sample episode opens without a pass", holds)
  proved require kept
}

fn is_sample(db: State, serial_id: Str, number: Int) -> Bool {
  serial = db.serials.get(serial_id) else return false
  1 <= number <= serial.details.sample
}
