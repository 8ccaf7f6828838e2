// The passes that a reader holds.
import server/backend { Now, User }
import ./access { HeldGift }
import ./gifts
import ./passes { GiftPass, Wallet }
import ./state { State }

pub type FreePass = ready(expires_at: Moment) | waiting(until: Moment)

// Nothing is saved when a free pass arrives or expires. It's worked out from the time.
pub fn free_pass(db: State, user: User, serial_id: Str, now: Now) -> FreePass {
  serial = access.serial(db, serial_id)
  due = access.own_wait(db, user, serial_id)?.until else serial.created_at
  expiry = passes.free_pass_expiry(due, serial.details.wait_hours, now) else return :waiting(due)
  :ready(expiry)
}

// The gifts that still have passes to spend, with the one that expires soonest first.
fn live_gifts(db: State, user: User, now: Moment) -> List<HeldGift> {
  access.own_gifts(db, user)
    .filter(held => held.left > 0 and now < held.gift.expires_at and not held.gift.is_taken_back)
    .sorted_by(held => held.gift.expires_at)
}

fn gifts_for(db: State, user: User, serial_id: Str, now: Moment) -> List<HeldGift> {
  live_gifts(db, user, now)
    .filter(held => held.gift.serial_id is none or held.gift.serial_id == serial_id)
}

pub fn spendable(db: State, user: User, serial_id: Str, now: Now) -> Wallet {
  var wallet = Wallet { free_pass_expiry: none, gifts: [] }
  if free_pass(db, user, serial_id, now) is :ready(expiry) { wallet.free_pass_expiry = expiry }
  for held in gifts_for(db, user, serial_id, now) {
    pass = GiftPass {
      gift_id: held.id,
      expires_at: held.gift.expires_at,
      is_for_any_serial: held.gift.serial_id is none,
    }

    wallet.gifts.grow_by(held.left, pass)
  }

  wallet
}

// ## What the reader is shown

pub data GiftPasses { key id: Text, count: Int, scope: Text, note: Text, expires_at: Moment }
pub data SerialPasses { free: FreePass, gifts: List<GiftPasses> }

fn shown(db: State, held: HeldGift) -> GiftPasses {
  GiftPasses {
    id: held.id,
    count: held.left,
    scope: gifts.scope(db, held.gift),
    note: held.gift.note,
    expires_at: held.gift.expires_at,
  }
}

export query for_serial(user: User, db: State, now: Now, serial_id: Text) -> SerialPasses {
  SerialPasses {
    free: free_pass(db, user, serial_id, now),
    gifts: gifts_for(db, user, serial_id, now).map(held => shown(db, held)),
  }
}
