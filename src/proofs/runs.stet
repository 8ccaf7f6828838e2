// Lemmas that take the claims of `passes.choose`, which are about plain values, to saved rows.
part of runs

spec fn have_their_ages(locked: [LockedEpisode], db: State, run: Run, now: Moment) -> Bool {
  every episode in locked {
    (episode.age is :older) == accepts_free_pass(db, run.serial_id, episode.number, now)
  }
}

spec fn is_their_wallet(held: Wallet, db: State, user: User, now: Moment, run: Run) -> Bool {
  every pass: Pass {
    held.count_of(pass) == holdings.passes_held(db, user.id, run.serial_id, now, pass)
  }
}

proof fn choice_makes_a_plan(
  steps: [Step],
  chosen: [Pass],
  locked: [LockedEpisode],
  held: Wallet,
  db: State,
  user: User,
  now: Moment,
  run: Run,
) {
  spec ages = locked.map(episode => episode.age)

  require are_the_locked(locked.map(it => it.number), db, user, run)
  require have_their_ages(locked, db, run, now), is_their_wallet(held, db, user, now, run)
  require passes.covers(chosen, ages), passes.is_held(chosen, held)
  require passes.expires_soonest(chosen, ages, held)
  require steps.size == locked.size
  require every i, step in steps { step.number == locked[i].number and step.pass == chosen[i] }

  claim pays_for(steps, db, user, now, run)
  claim takes_soonest(steps, db, user, now, run)

  prove steps.map(step => step.pass) == chosen
  prove every spare: Pass {
    if chosen.count(it => it == spare) < held.count_of(spare)
        and (spare is :gift(_) or ages.has(:older)) {
      every pass in chosen { not passes.goes_before(spare, pass) }
    }
  }
}

proof fn no_way_pays(
  locked: [LockedEpisode],
  held: Wallet,
  db: State,
  user: User,
  now: Moment,
  run: Run,
) {
  require are_the_locked(locked.map(it => it.number), db, user, run)
  require have_their_ages(locked, db, run, now), is_their_wallet(held, db, user, now, run)
  require usable_count(held, locked) < locked.size
  claim every steps: List<Step> { not pays_for(steps, db, user, now, run) } by {
    paying_takes_enough(steps, locked, held, db, user, now, run)
  }
}

spec fn usable_count(held: Wallet, locked: [LockedEpisode]) -> Int {
  held.gifts.size
    + Int(held.free_pass_expiry is not none and locked.map(episode => episode.age).has(:older))
}

// Any way to pay has a step for each locked episode, and so needs that many usable passes.
proof fn paying_takes_enough(
  steps: [Step],
  locked: [LockedEpisode],
  held: Wallet,
  db: State,
  user: User,
  now: Moment,
  run: Run,
) {
  require are_the_locked(locked.map(it => it.number), db, user, run)
  require have_their_ages(locked, db, run, now), is_their_wallet(held, db, user, now, run)
  require pays_for(steps, db, user, now, run)
  claim locked.size <= usable_count(held, locked)

  sublist_is_no_longer(locked.map(it => it.number), steps.map(step => step.number))
  prove every pass: Pass {
    steps.count(step => step.pass == pass) <= held.count_of(pass)
  }

  gifts_taken_fit(steps, held.gifts)

  // A wallet has only one free pass, so all the free steps name the same one.
  if steps.first_where(step => step.pass is :free(_)) is some(free) {
    count_same(steps, step => step.pass is :free(_), step => step.pass == free.pass)
  }
}

proof fn sublist_is_no_longer(few: [Int], many: [Int]) {
  require every j in 0..few.size, i in 0..j { few[i] < few[j] }
  require every number in few { many.has(number) }
  decreases few.size
  claim few.size <= many.size

  if few.last() is some(last) {
    sublist_is_no_longer(few[..few.size - 1], many.filter(it => it != last))
  }
}

// If no gift pass is taken more often than it's held, no more are taken in all than are held.
proof fn gifts_taken_fit(steps: [Step], gifts: [GiftPass]) {
  require every gift: GiftPass {
    steps.count(step => step.pass == :gift(gift)) <= gifts.count(it => it == gift)
  }

  decreases steps.size
  claim steps.count(step => step.pass is :gift(_)) <= gifts.size

  if steps.last() is some(last) {
    if last.pass is :gift(gift) {
      prove gifts.count(it => it == gift) > 0
      at = gifts.find(gift) else 0
      gifts_taken_fit(steps[..steps.size - 1], gifts[..at] + gifts[at + 1..])
    } else {
      gifts_taken_fit(steps[..steps.size - 1], gifts)
    }
  }
}

proof fn paying_overspends_no_gift(steps: [Step], db: State, user: User, now: Moment, run: Run) {
  require pays_for(steps, db, user, now, run)
  claim run_spec.overspends_no_gift(steps, db, user.id)

  prove every step in steps {
    holdings.passes_held(db, user.id, run.serial_id, now, step.pass) > 0
  }

  // The passes that a reader holds of one gift are all alike, so counting one counts them all.
  prove every id: Text {
    run_spec.taken_from(id, steps) <= run_spec.unspent(db, user.id, id)
  }
}
