// What `State.rules` asks of any change that opens an episode or spends a pass. These share no code
// with the mutation that does so, so that they'd catch a mistake in it.
import ./state { State }

pub fn spends_only_good_passes(before: State, after: State, user_id: Str, now: Moment) -> Bool {
  after.openings.all_changes(before.openings, (key, _, new_opening) => {
    opening = new_opening else return true
    (reader_id, serial_id, number) = key
    episode = before.episodes.get((serial_id, number)) else return false
    is_good = match opening.paid_with {
      :free => episode.free_from <= now
      :gift(id) => is_good_gift(before, id, serial_id, now)
      :sample => true  // `gives_only_samples` judges these.
    }

    is_good and reader_id == user_id and opening.reader_id == user_id
  })
}

fn is_good_gift(db: State, gift_id: Str, serial_id: Str, now: Moment) -> Bool {
  gift = db.gifts.get(gift_id) else return false
  now < gift.expires_at
    and not gift.is_taken_back
    and (gift.serial_id is none or gift.serial_id == serial_id)
}

pub fn spends_none_on_samples(before: State, after: State) -> Bool {
  after.openings.all_changes(before.openings, (key, _, opening) => {
    opening is none or opening?.paid_with == :sample or not is_sample(before, key.1, key.2)
  })
}

pub fn gives_only_samples(before: State, after: State) -> Bool {
  after.openings.all_changes(before.openings, (key, _, opening) => {
    opening?.paid_with != :sample or is_sample(before, key.1, key.2)
  })
}

fn is_sample(db: State, serial_id: Str, number: Int) -> Bool {
  serial = db.serials.get(serial_id) else return false
  1 <= number <= serial.details.sample
}

// A wait names the one episode that began it, so two can't share a free pass.
pub fn waits_between_free_passes(before: State, after: State, now: Moment) -> Bool {
  after.openings.all_changes(before.openings, (key, _, opening) => {
    if opening?.paid_with != :free { return true }
    (reader_id, serial_id, number) = key
    if before.waits.get((reader_id, serial_id)) is some(earlier) and now < earlier.until {
      return false
    }

    after.waits.get((reader_id, serial_id)) is some(wait)
      and wait.after_episode == number
      and now < wait.until
  })
}

// A shorter wait would give a reader a second free pass in one period, and a longer one would cost
// them part of the next.
pub fn waits_out_the_period(before: State, after: State, now: Moment) -> Bool {
  after.waits.all_changes(before.waits, (key, old_wait, new_wait) => {
    wait = new_wait else return true
    serial = before.serials.get(key.1) else return false
    start = old_wait?.until else serial.created_at
    period = serial.details.wait_hours * 3_600_000_000
    end = wait.until.micros()
    end - period <= now.micros() < end and (end - start.micros()) % period == 0
  })
}

pub fn loses_no_free_pass(before: State, after: State) -> Bool {
  after.waits.all_changes(before.waits, (key, _, new_wait) => {
    wait = new_wait else return false
    opened = (copy key.0, copy key.1, wait.after_episode)
    not before.openings.has(opened) and after.openings.get(opened)?.paid_with == :free
  })
}

pub fn counts_spent_gifts(before: State, after: State) -> Bool {
  after.openings.totals_match(
    before.openings,
    key: opening => (
      copy opening.reader_id,
      if opening.paid_with is :gift(id) { copy id } else { Text("") },
    ),
    amount: opening => if opening.paid_with is :gift(_) { 1 } else { 0 },
    totals: after.shares,
    totals_before: before.shares,
    total: share => share.spent,
  )
}

pub fn stays_within_gifts(before: State, after: State) -> Bool {
  after.shares.all_changes(before.shares, (key, _, share) => {
    (share?.spent else 0) <= (after.gifts.get(key.1)?.passes_each else 0)
  })
}
