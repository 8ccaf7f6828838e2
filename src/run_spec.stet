// The words in which runs.stet says what a preview and a confirmation do. They read the saved rows
// themselves, and share no code with what they judge.
import server/backend { User }
import ./access_spec { is_open }
import ./holdings
import ./passes { Pass }
import ./runs { Run, Step }
import ./state { Opening, Payment, State, Wait }

pub spec fn is_posted(db: State, run: Run) -> Bool {
  run.first <= run.last and every number in run.first..=run.last {
    db.episodes.row((run.serial_id, number)) is not none
  }
}

pub spec fn is_all_open(db: State, user: User, run: Run) -> Bool {
  every number in run.first..=run.last { is_open(db, user, run.serial_id, number) }
}

// Whether the episode is in the run, and is locked.
pub spec fn needs_pass(db: State, user: User, run: Run, number: Int) -> Bool {
  run.first <= number <= run.last and not is_open(db, user, run.serial_id, number)
}

pub spec fn accepts_free_pass(db: State, serial_id: Str, number: Int, now: Moment) -> Bool {
  db.episodes.row((serial_id, number)) is some(episode) and episode.free_from <= now
}

// Whether these are all of the run's locked episodes, once each and in order, and no others.
pub spec fn are_the_locked(numbers: [Int], db: State, user: User, run: Run) -> Bool {
  (every number: Int { numbers.has(number) == needs_pass(db, user, run, number) })
    and every j in 0..numbers.size, i in 0..j { numbers[i] < numbers[j] }
}

// Whether the steps are one way for the reader to pay for the run: each locked episode gets a pass
// that it accepts, and no pass is taken more often than the reader holds it.
pub spec fn pays_for(steps: [Step], db: State, user: User, now: Moment, run: Run) -> Bool {
  are_the_locked(steps.map(step => step.number), db, user, run)
    and (every step in steps {
      step.pass is :gift(_) or accepts_free_pass(db, run.serial_id, step.number, now)
    })
    and every pass: Pass { left_over(pass, steps, db, user, now, run) >= 0 }
}

// No pass that's left over, and that the run could have used, should go before one that's taken.
pub spec fn takes_soonest(steps: [Step], db: State, user: User, now: Moment, run: Run) -> Bool {
  has_older = any step in steps { accepts_free_pass(db, run.serial_id, step.number, now) }
  every spare: Pass {
    if left_over(spare, steps, db, user, now, run) > 0 and (spare is :gift(_) or has_older) {
      every step in steps { not passes.goes_before(spare, step.pass) }
    }
  }
}

pub spec fn left_over(
  pass: Pass,
  steps: [Step],
  db: State,
  user: User,
  now: Moment,
  run: Run,
) -> Int {
  holdings.passes_held(db, user.id, run.serial_id, now, pass)
    - steps.count(step => step.pass == pass)
}

// ## What a confirmation changes

// Whether `after` is `before` with these episodes opened and these passes spent, and no other edit.
pub spec fn carries_out(
  steps: [Step],
  before: State,
  after: State,
  reader_id: Str,
  serial_id: Str,
  now: Moment,
) -> Bool {
  opens_just(steps, before, after, reader_id, serial_id, now)
    and spends_just_gifts(steps, before, after, reader_id)
    and spends_just_free_pass(steps, before, after, reader_id, serial_id)
    and identical(after, State {
      ..before,
      openings: after.openings,
      shares: after.shares,
      waits: after.waits,
    })
}

pub spec fn opens_just(
  steps: [Step],
  before: State,
  after: State,
  reader_id: Str,
  serial_id: Str,
  now: Moment,
) -> Bool {
  (every step in steps {
    after.openings.row((reader_id, serial_id, step.number))
      == Opening { reader_id, paid_with: payment(step.pass), opened_at: now }
  })
    and every key: (Text, Text, Int) {
      after.openings.row(key) == before.openings.row(key)
        or (key.0 == reader_id
          and key.1 == serial_id
          and any step in steps { step.number == key.2 })
    }
}

pub spec fn spends_just_gifts(steps: [Step], before: State, after: State, reader_id: Str) -> Bool {
  every key: (Text, Text) {
    match (before.shares.row(key), after.shares.row(key)) {
      (some(was), some(share)) => share.spent
        == was.spent + if key.0 == reader_id { taken_from(key.1, steps) } else { 0 }
      (none, none) => true
      else => false
    }
  }
}

pub spec fn spends_just_free_pass(
  steps: [Step],
  before: State,
  after: State,
  reader_id: Str,
  serial_id: Str,
) -> Bool {
  (every step in steps {
    if step.pass is :free(until) {
      after.waits.row((reader_id, serial_id)) == Wait { after_episode: step.number, until }
    }
  })
    and every key: (Text, Text) {
      after.waits.row(key) == before.waits.row(key)
        or (key.0 == reader_id
          and key.1 == serial_id
          and any step in steps { step.pass is :free(_) })
    }
}

pub spec fn overspends_no_gift(steps: [Step], db: State, reader_id: Str) -> Bool {
  every id: Text { taken_from(id, steps) <= unspent(db, reader_id, id) }
}

pub spec fn unspent(db: State, reader_id: Str, gift_id: Str) -> Int {
  gift = db.gifts.row(gift_id) else return 0
  share = db.shares.row((reader_id, gift_id)) else return 0
  max(gift.passes_each - share.spent, 0)
}

pub spec fn taken_from(gift_id: Str, steps: [Step]) -> Int {
  steps.count(step => step.pass is :gift(pass) and pass.gift_id == gift_id)
}

spec fn payment(pass: Pass) -> Payment {
  match pass {
    :free(_) => :free
    :gift(gift) => :gift(gift.gift_id)
  }
}
