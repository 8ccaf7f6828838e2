// The passes that a reader holds.
import server/backend { Now, User }
import ./access
import ./passes { GiftPass, Wallet }
import ./state { State }

pub type FreePass = ready(expires_at: Moment) | waiting(until: Moment)

// Nothing is saved when a free pass arrives or expires. It's worked out from the time.
pub fn free_pass(db: State, user: User, serial_id: Str, now: Now) -> FreePass {
  serial = access.serial(db, serial_id)
  due = access.own_wait(db, user, serial_id)?.until else serial.created_at
  expiry = passes.free_pass_expiry(due, serial.details.wait_hours, now) else return :waiting(due)
  :ready(expiry)
}

pub fn for_serial(db: State, user: User, serial_id: Str, now: Now) -> Wallet {
  var gifts = List<GiftPass>()
  for held in access.own_gifts(db, user) {
    if not held.is_live(now) or (held.gift.serial_id is some(only) and only != serial_id) {
      continue
    }

    pass = GiftPass {
      gift_id: held.id,
      expires_at: held.gift.expires_at,
      is_for_any_serial: held.gift.serial_id is none,
    }

    gifts.grow_by(held.left, pass)
  }

  free_pass_expiry = if free_pass(db, user, serial_id, now) is :ready(expiry) {
    some(expiry)
  } else {
    none
  }

  Wallet { free_pass_expiry, gifts }
}
