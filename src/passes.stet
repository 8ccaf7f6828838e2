// When free passes come, and which passes a run takes. These are rules about plain values, and know
// nothing of the store.
import server/backend { Now }
import ../share/serial { WaitHours }

// The passes of one gift are all alike.
pub data GiftPass { gift_id: Text, expires_at: Moment, is_for_any_serial: Bool }

pub type Pass = free(expires_at: Moment) | gift(GiftPass)

pub fn Pass.expiry(self) -> Moment {
  match self {
    :free(expires_at) => expires_at
    :gift(gift) => gift.expires_at
  }
}

// The passes that a reader could spend on one serial right now.
pub data Wallet { free_pass_expiry: Moment?, gifts: List<GiftPass> }

// Only an older episode accepts a free pass.
pub type Age = new | older

pub fn age(free_from: Moment, now: Moment) -> Age {
  if now < free_from { :new } else { :older }
}

// Free passes arrive every `wait_hours` from `due` on, and each expires as the next one arrives.
// Returns when the one that's good now will expire, or none if the first isn't due yet.
pub fn free_pass_expiry(due: Moment, wait_hours: WaitHours, now: Now) -> Moment? {
  claim (result is none) == (now < due)
  claim if result is some(expiry) { now < expiry <= now + 1h * wait_hours }
  claim every end: Moment {
    (result == end) == ends_current_period(end, due, wait_hours, now)
  }

  if now < due { return none }
  wait = 1h * wait_hours
  due + (now - due).round_down(wait) + wait
}

// Whether `now` is in one of the periods that run back to back from `start`, and it ends at `end`.
pub spec fn ends_current_period(end: Moment, start: Moment, hours: WaitHours, now: Moment) -> Bool {
  period = hours * 3_600_000_000
  start <= now < end
    and end.micros() - period <= now.micros()
    and (end.micros() - start.micros()) % period == 0
}

// A reader who spends a free pass waits until its expiry. So they get no other in that period, and
// afterwards they have just the pass that they'd have had anyway.
pub proof fn one_free_pass_a_period(due: Moment, hours: WaitHours, spent_at: Now, later: Now) {
  claim if free_pass_expiry(due, hours, spent_at) is some(until) {
    free_pass_expiry(until, hours, later)
      == if later < until { none } else { free_pass_expiry(due, hours, later) }
  }
}

// Given the ages of a run's locked episodes, returns the pass to spend on each, or none if the
// wallet can't cover them all.
pub fn choose(locked: [Age], wallet: Wallet) -> List<Pass>? {
  spec fits_free = wallet.free_pass_expiry is not none and locked.has(:older)
  claim (result is none) == (wallet.gifts.size + (if fits_free { 1 } else { 0 }) < locked.size)
  claim if result is some(chosen) { covers(chosen, locked) }
  claim if result is some(chosen) { is_held(chosen, wallet) }
  claim if result is some(chosen) { expires_soonest(chosen, locked, wallet) }

  gifts = wallet.gifts.sorted_by(gift => (gift.expires_at, gift.is_for_any_serial))
  needed = locked.size

  // The free pass has to go on an older episode, wherever that is in the run. It takes the place of
  // the last gift that would be needed, unless that expires sooner.
  if wallet.free_pass_expiry is some(expiry)
      and locked.find(:older) is some(position)
      and (gifts.size < needed or expiry <= gifts[needed - 1].expires_at) {
    var passes = try first_passes(gifts, needed - 1)
    passes.insert(position, :free(expiry))
    return passes
  }

  first_passes(gifts, needed)
}

fn first_passes(gifts: [GiftPass], count: Size) -> List<Pass>? {
  // Any gift that isn't used up comes after the cut, which is what shows that it expires no sooner.
  claim if result is some(taken) {
    every gift: GiftPass {
      taken.count(pass => pass == :gift(gift)) == gifts.count(held => held == gift)
        or gifts[count..].has(gift)
    }
  }

  if gifts.size < count { none } else { gifts[..count].map(gift => Pass.gift(gift)) }
}

// Each episode gets one pass, and no new episode gets a free one.
pub spec fn covers(chosen: [Pass], locked: [Age]) -> Bool {
  chosen.size == locked.size
    and every i in 0..chosen.size { chosen[i] is :gift(_) or locked[i] is :older }
}

// No pass is taken more often than the wallet has it.
pub spec fn is_held(chosen: [Pass], wallet: Wallet) -> Bool {
  chosen.count(pass => pass is :free(_)) <= 1 and every pass in chosen {
    match pass {
      :free(expiry) => wallet.free_pass_expiry == expiry
      :gift(gift) => left_over(gift, chosen, wallet) >= 0
    }
  }
}

// No pass that's left over, and that the run could have used, should go before one that's taken.
pub spec fn expires_soonest(chosen: [Pass], locked: [Age], wallet: Wallet) -> Bool {
  every pass in chosen {
    (every gift in wallet.gifts {
      if left_over(gift, chosen, wallet) > 0 { not goes_before(:gift(gift), pass) }
    })
      and if wallet.free_pass_expiry is some(expiry) and locked.has(:older) {
        chosen.has(:free(expiry)) or pass.expiry() < expiry
      }
  }
}

spec fn left_over(gift: GiftPass, chosen: [Pass], wallet: Wallet) -> Int {
  wallet.gifts.count(held => held == gift) - chosen.count(pass => pass == :gift(gift))
}

// The pass that expires sooner goes first. In a tie, it's the one that's good for fewer episodes.
pub spec fn goes_before(a: Pass, b: Pass) -> Bool {
  a.expiry() < b.expiry() or (a.expiry() == b.expiry() and breadth(a) < breadth(b))
}

spec fn breadth(pass: Pass) -> Int {
  match pass {
    :free(_) => 0
    :gift(gift) => if gift.is_for_any_serial { 2 } else { 1 }
  }
}

pub spec fn Wallet.count_of(self, pass: Pass) -> Int {
  match pass {
    :free(expiry) => Int(@free_pass_expiry == expiry)
    :gift(gift) => @gifts.count(held => held == gift)
  }
}
