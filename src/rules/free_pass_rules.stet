// The rules about free passes. They share no code with the mutation that spends one.
import server/saved_state { Tx }
import ../state { State }

pub fn each_wait_has_an_opening(before: State, after: State, edit tx: Tx) {
  holds = after.waits.all_changes(before.waits, (key, _, new_wait) => {
    wait = new_wait else return false
    opened = (copy key.0, copy key.1, wait.after_episode)
    not before.openings.has(opened) and after.openings.get(opened)?.paid_with == :free
  })

  kept = tx.keeps_rule("a free pass is only spent by opening an episode", holds)
  proved require kept
}

// `none_is_spent_twice` sees that each one that's spent begins a wait, which names its episode.
pub fn none_opens_a_new_episode(before: State, after: State, edit tx: Tx) {
  holds = after.waits.all_changes(before.waits, (key, _, new_wait) => {
    wait = new_wait else return true
    before.episodes.get((key.1, wait.after_episode)) is some(episode)
      and episode.free_from <= tx.now
  })

  kept = tx.keeps_rule("a free pass never opens a new episode", holds)
  proved require kept
}

// A wait names the one episode that began it, so two can't share a free pass.
pub fn none_is_spent_twice(before: State, after: State, edit tx: Tx) {
  holds = after.openings.all_changes(before.openings, (key, _, opening) => {
    if opening?.paid_with != :free { return true }
    (reader_id, serial_id, number) = key
    if before.waits.get((reader_id, serial_id)) is some(earlier) and tx.now < earlier.until {
      return false
    }

    after.waits.get((reader_id, serial_id)) is some(wait)
      and wait.after_episode == number
      and tx.now < wait.until
  })

  kept = tx.keeps_rule("no free pass is spent twice", holds)
  proved require kept
}

// A shorter wait would give a reader a second free pass in one period, and a longer one would cost
// them part of the next.
pub fn waits_end_with_the_period(before: State, after: State, edit tx: Tx) {
  holds = after.waits.all_changes(before.waits, (key, old_wait, new_wait) => {
    wait = new_wait else return true
    serial = before.serials.get(key.1) else return false
    start = old_wait?.until else serial.created_at
    period = serial.details.wait_hours * 3_600_000_000
    end = wait.until.micros()
    end - period <= tx.now.micros() < end and (end - start.micros()) % period == 0
  })

  kept = tx.keeps_rule("a wait ends when the waiting period does", holds)
  proved require kept
}
