// The serials, as someone who is browsing sees them.
import server/backend { Now, User }
import ../share/serial { SerialDetails }
import ./access
import ./access_spec
import ./passes
import ./run_spec
import ./slots
import ./state { State }
import ./wallet { FreePass }

// access.stet says how "opened" and "open" differ.
pub data ShelvedSerial {
  key id: Text,
  details: SerialDetails,
  episode_count: Int,
  sample_count: Int,  // of those that are posted
  opened_count: Int,
  open_count: Int,       // as a reader sees it, so it's those opened or in the sample
  free_pass: FreePass?,  // none if no locked episode would accept one
  next_episode_at: Moment?,
}

// Gives the newest serial first.
export query shelf(user: User, db: State, now: Now) -> List<ShelvedSerial> {
  db.serials.all().reversed().keys().map(id => ShelvedSerial {
    id,
    details: access.serial(db, id).details,
    episode_count: db.episodes.count_under(id),
    sample_count: sample_count(db, id),
    opened_count: access.opened_count(db, user, id),
    open_count: open_count(db, user, id),
    free_pass: if has_use_for_free_pass(db, user, id, now) {
      wallet.free_pass(db, user, id, now)
    } else {
      none
    },
    next_episode_at: access.next_episode_at(db, id),
  })
}

fn sample_count(db: State, serial_id: Str) -> Int {
  min(access.serial(db, serial_id).details.sample, db.episodes.count_under(serial_id))
}

fn open_count(db: State, user: User, serial_id: Str) -> Int {
  var count = access.opened_count(db, user, serial_id)
  for number in 1..=sample_count(db, serial_id) {
    if not access.has_opened(db, user, serial_id, number) { count += 1 }
  }

  count
}

fn has_use_for_free_pass(db: State, user: User, serial_id: Str, now: Moment) -> Bool {
  for number in 1..=db.episodes.count_under(serial_id) {
    episode = listed(db, user, serial_id, number, now)
    if not episode.is_open and not episode.is_new { return true }
  }

  false
}

pub data ListedEpisode {
  key number: Int,
  title: Text,
  minutes: Int,
  posted_at: Moment,
  free_from: Moment,
  is_new: Bool,
  is_open: Bool,
  is_sample: Bool,
}

pub data ComingEpisode { at: Moment, free_from: Moment, is_sample: Bool }

pub data SerialPage {
  details: SerialDetails,
  episodes: List<ListedEpisode>,
  coming: ComingEpisode?,
  bookmark: Int?,
}

export query serial_page(user: User, db: State, now: Now, id: Text) -> SerialPage {
  claim succeeds == (db.serials.row(id) is not none)

  // It lists just the posted episodes, in order.
  claim if succeeds {
    every number: Int {
      result.episodes.any(it => it.number == number) == (db.episodes.row((id, number)) is not none)
    }
  }

  claim if succeeds {
    every j in 0..result.episodes.size, i in 0..j {
      result.episodes[i].number < result.episodes[j].number
    }
  }

  // What it says of each is what a preview goes by.
  claim if succeeds {
    every shown in result.episodes {
      shown.is_open == access_spec.is_open(db, user, id, shown.number)
        and shown.is_sample == access_spec.is_sample(db, id, shown.number)
        and shown.is_new != run_spec.accepts_free_pass(db, id, shown.number, now)
        and db.episodes.row((id, shown.number))?.free_from == shown.free_from
    }
  }

  // It tells of a coming episode just when a queued draft has a slot, with the dates that it'd get.
  claim if succeeds {
    if db.queues.row(id) is some(queue) and slots.of_first_draft(queue) is some(slot) {
      db.serials.row(id) is some(serial)
        and result.coming == ComingEpisode {
          at: slot,
          free_from: slot + 24h * serial.details.new_days,
          is_sample: db.episodes.count_in(:under(id)) < serial.details.sample,
        }
    } else {
      result.coming is none
    }
  }

  episodes = all_listed(db, user, id, now)
  details = access.serial(db, id).details
  is_sample = access.is_sample(db, id, db.episodes.count_under(id) + 1)
  coming = access.next_episode_at(db, id)
    .map(at => ComingEpisode { at, free_from: at + 24h * details.new_days, is_sample })
  SerialPage { details, episodes, coming, bookmark: access.own_bookmark(db, user, id) }
}

fn all_listed(db: State, user: User, id: Str, now: Moment) -> List<ListedEpisode> {
  db.episodes.all().under(id).keys().map(((_, number)) => listed(db, user, id, number, now))
}

pub fn listed(db: State, user: User, serial_id: Str, number: Int, now: Moment) -> ListedEpisode {
  state.Episode { title, minutes, posted_at, free_from } = access.episode(db, serial_id, number)
  is_new = passes.age(free_from, now) is :new
  is_open = access.is_open(db, user, serial_id, number)
  is_sample = access.is_sample(db, serial_id, number)
  ListedEpisode { number, title, minutes, posted_at, free_from, is_new, is_open, is_sample }
}
