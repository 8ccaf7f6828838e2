// A reader previews the passes that a run of episodes would take, and confirms to open it.
part proofs/runs

import calls { Seen }
import server/backend { Now, User }
import ./access
import ./access_spec { has_opened }
import ./holdings
import ./passes { Age, GiftPass, Wallet }
import ./run_spec {
  accepts_free_pass, are_the_locked, carries_out, is_all_open, is_posted, needs_pass, pays_for,
  takes_soonest,
}
import ./state { Opening, Payment, State, Wait }
import ./wallet

pub type Pass = passes.Pass

pub data Run { serial_id: Text, first: Int, last: Int }

// A locked episode, and the pass that would open it.
pub data Step { key number: Int, title: Text, pass: Pass }

pub data Plan { run: Run, steps: List<Step> }

// Why a run can't be opened. `new` is how many of its locked episodes refuse a free pass.
pub data Shortfall { locked: Int, new: Int, gift_passes: Int, has_free_pass: Bool }

pub type Preview = already_open | short(Shortfall) | ready(Plan)

export query preview(user: User, db: State, now: Now, run: Run) -> Preview {
  claim if db.serials.row(run.serial_id) is not none { succeeds == is_posted(db, run) }
  claim if succeeds {
    (result is :already_open) == every number: Int { not needs_pass(db, user, run, number) }
  }

  // A plan pays for just the locked episodes, with the soonest passes that the reader holds.
  claim if succeeds and result is :ready(plan) {
    plan.run == run
      and not plan.steps.is_empty()
      and pays_for(plan.steps, db, user, now, run)
      and takes_soonest(plan.steps, db, user, now, run)
  }

  // A reader is only told that they're short if there's no way at all for them to pay.
  claim if succeeds and result is :short(_) {
    every steps: List<Step> { not pays_for(steps, db, user, now, run) }
  }

  locked = locked_episodes(db, user, run, now)
  if locked.is_empty() { return :already_open }

  held = wallet.spendable(db, user, run.serial_id, now)
  choice = passes.choose(locked.map(episode => episode.age), held)
  proof if choice is none { no_way_pays(locked, held, db, user, now, run) }
  chosen = choice else return :short(Shortfall {
    locked: locked.size,
    new: locked.count(episode => episode.age is :new),
    gift_passes: held.gifts.size,
    has_free_pass: held.free_pass_expiry is not none,
  })

  steps = List.filled_by(locked.size, i => Step {
    number: locked[i].number,
    title: locked[i].title,
    pass: chosen[i],
  })

  proof choice_makes_a_plan(steps, chosen, locked, held, db, user, now, run)
  :ready(Plan { run, steps })
}

data LockedEpisode { number: Int, title: Text, age: Age }

fn locked_episodes(db: State, user: User, run: Run, now: Moment) -> List<LockedEpisode> {
  claim succeeds == is_posted(db, run)
  claim if succeeds { are_the_locked(result.map(it => it.number), db, user, run) }
  claim if succeeds { have_their_ages(result, db, run, now) }

  if run.last < run.first { fail calls.invalid("A run can't end before it begins.") }

  var locked = List<LockedEpisode>()
  for number in run.first..=run.last {
    // No locked episode has been passed over.
    invariant every earlier in run.first..number {
      access.is_open(db, user, run.serial_id, earlier) or locked.any(it => it.number == earlier)
    }

    episode = access.episode(db, run.serial_id, number)
    if access.is_open(db, user, run.serial_id, number) { continue }
    locked.push(LockedEpisode {
      number,
      title: episode.title,
      age: passes.age(episode.free_from, now),
    })
  }

  locked
}

// The plan that the reader saw is only compared with a fresh one, and never acted on. So an old or
// forged preview spends nothing.
export mutation confirm(user: User, edit db: State, now: Now, seen: Seen<Plan>) {
  spec shown = seen.value

  // It accepts the plan that a preview would give now, and no other.
  claim if preview(user, old db, now, shown.run) fails { fails }
  claim if preview(user, old db, now, shown.run) returns fresh {
    succeeds == (fresh == :ready(shown))
  }

  // However old the preview is, its passes are ones that the reader still holds, and the soonest.
  claim if succeeds {
    pays_for(shown.steps, old db, user, now, shown.run)
      and takes_soonest(shown.steps, old db, user, now, shown.run)
  }

  // It does exactly what was shown, or nothing.
  claim if succeeds {
    carries_out(shown.steps, old db, db, user.id, shown.run.serial_id, now)
  }

  claim if fails { identical(db, old db) }

  // It takes no more of a gift's passes than the reader has left.
  claim if succeeds { run_spec.overspends_no_gift(shown.steps, old db, user.id) }

  // A wait that it begins lasts until the reader's free pass would have expired.
  claim every key: (Text, Text) {
    if db.waits.row(key) is some(wait) and (old db).waits.row(key) != wait {
      holdings.holds_free_pass(old db, key.0, key.1, now, wait.until)
    }
  }

  // Nothing is opened outside the run, or for anyone else.
  claim every reader_id: Text, serial_id: Text, number: Int {
    if has_opened(db, reader_id, serial_id, number)
        != has_opened(old db, reader_id, serial_id, number) {
      reader_id == user.id
        and serial_id == shown.run.serial_id
        and shown.run.first <= number <= shown.run.last
    }
  }

  // A run opens whole, and can then never be confirmed again.
  claim if succeeds { is_all_open(db, user, shown.run) }
  claim if is_all_open(old db, user, shown.run) { fails }

  plan = match preview(user, db, now, seen.value.run) {
    :ready(current) => current
    :already_open => fail calls.invalid("That's already open, so no passes were spent.")
    :short(_) => fail calls.invalid("Your passes no longer cover this run, so none were spent.")
  }

  seen.check_unchanged(
    plan,
    message: "This preview has changed, so no passes were spent. Check it and confirm again.",
  )

  proof paying_overspends_no_gift(plan.steps, db, user, now, plan.run)
  serial_id = plan.run.serial_id
  for done, step in plan.steps {
    invariant run_spec.opens_just(plan.steps[..done], old db, db, user.id, serial_id, now)
    invariant run_spec.spends_just_gifts(plan.steps[..done], old db, db, user.id)
    invariant run_spec.spends_just_free_pass(plan.steps[..done], old db, db, user.id, serial_id)

    open(edit db, user.id, serial_id, step, now)
  }
}

fn open(edit db: State, reader_id: Str, serial_id: Str, step: Step, now: Moment) {
  paid_with: Payment = match step.pass {
    :free(expires_at) => {
      db.waits.put((reader_id, serial_id), Wait { after_episode: step.number, until: expires_at })
      :free
    }
    :gift(pass) => {
      is_held = db.shares.update((reader_id, pass.gift_id), share => { share.spent += 1 })
      if not is_held { panic("a plan has only the reader's own gifts") }
      :gift(pass.gift_id)
    }
  }

  db.openings.insert((reader_id, serial_id, step.number), Opening {
    reader_id,
    paid_with,
    opened_at: now,
  })
}
