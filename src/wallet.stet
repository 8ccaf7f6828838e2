// The passes that a reader holds.
part proofs/wallet

import fields
import server/backend { Now, User }
import ./access { HeldGift }
import ./gifts
import ./holdings
import ./passes { GiftPass, Wallet }
import ./state { State }

pub type FreePass = ready(expires_at: Moment) | waiting(until: Moment)

// Nothing is saved when a free pass arrives or expires. It's worked out from the time.
pub fn free_pass(db: State, user: User, serial_id: Str, now: Now) -> FreePass {
  claim succeeds == (db.serials.row(serial_id) is not none)
  claim if succeeds {
    every expiry: Moment {
      (result == :ready(expiry)) == holdings.holds_free_pass(db, user.id, serial_id, now, expiry)
    }
  }

  claim if succeeds and result is :waiting(until) {
    now < until and holdings.free_pass_due(db, user.id, serial_id) == until
  }

  serial = access.serial(db, serial_id)
  due = access.own_wait(db, user, serial_id)?.until else serial.created_at
  expiry = passes.free_pass_expiry(due, serial.details.wait_hours, now) else return :waiting(due)
  :ready(expiry)
}

// The gifts that still have passes to spend, with the one that expires soonest first.
fn live_gifts(db: State, user: User, now: Moment) -> List<HeldGift> {
  access.own_gifts(db, user)
    .filter(held => held.left > 0 and now < held.gift.expires_at and not held.gift.is_taken_back)
    .sorted_by(held => held.gift.expires_at)
}

fn gifts_for(db: State, user: User, serial_id: Str, now: Moment) -> List<HeldGift> {
  // No gift comes twice, and none that's good is left out.
  claim every j in 0..result.size, i in 0..j { result[i].id != result[j].id }
  claim every pass: GiftPass {
    if holdings.gift_passes_held(db, user.id, serial_id, now, pass) > 0 {
      result.any(it => it.id == pass.gift_id)
    }
  }

  live_gifts(db, user, now)
    .filter(held => held.gift.serial_id is none or held.gift.serial_id == serial_id)
}

pub fn spendable(db: State, user: User, serial_id: Str, now: Now) -> Wallet {
  // It has each pass that the saved rows say the reader holds, and no others.
  claim succeeds == (db.serials.row(serial_id) is not none)
  claim if succeeds {
    every expiry: Moment {
      (result.free_pass_expiry == expiry)
        == holdings.holds_free_pass(db, user.id, serial_id, now, expiry)
    }
  }

  claim if succeeds {
    every pass: GiftPass {
      result.gifts.count(it => it == pass)
        == holdings.gift_passes_held(db, user.id, serial_id, now, pass)
    }
  }

  var wallet = Wallet { free_pass_expiry: none, gifts: [] }
  if free_pass(db, user, serial_id, now) is :ready(expiry) { wallet.free_pass_expiry = expiry }
  good_gifts = gifts_for(db, user, serial_id, now)
  for done, held in good_gifts {
    invariant lists_passes_of(good_gifts[..done], wallet.gifts, db, user, serial_id, now)

    pass = GiftPass {
      gift_id: held.id,
      expires_at: held.gift.expires_at,
      is_for_any_serial: held.gift.serial_id is none,
    }

    proof listing_one_more(good_gifts[..done], wallet.gifts, held, pass, db, user, serial_id, now)
    wallet.gifts.append(List.filled(held.left, pass))
  }

  wallet
}

// ## What the reader is shown

pub data GiftPasses { key id: Text, count: Int, scope: Text, note: Text, expires_at: Moment }
pub data SerialPasses { free: FreePass, gifts: List<GiftPasses> }

fn shown(db: State, held: HeldGift) -> GiftPasses {
  GiftPasses {
    id: held.id,
    count: held.left,
    scope: gifts.scope(db, held.gift),
    note: held.gift.note,
    expires_at: held.gift.expires_at,
  }
}

export query for_serial(user: User, db: State, now: Now, serial_id: Text) -> SerialPasses {
  SerialPasses {
    free: free_pass(db, user, serial_id, now),
    gifts: gifts_for(db, user, serial_id, now).map(held => shown(db, held)),
  }
}

pub data BegunSerial { key id: Text, title: Text, pass: FreePass }
pub data AllPasses { gifts: List<GiftPasses>, free: List<BegunSerial> }

export query all_passes(user: User, db: State, now: Now) -> AllPasses {
  begun = db.serials.all().keys().filter(id => access.opened_count(db, user, id) > 0)
  AllPasses {
    gifts: live_gifts(db, user, now).map(held => shown(db, held)),
    free: begun.map(id => BegunSerial {
      id,
      title: access.serial(db, id).details.title,
      pass: free_pass(db, user, id, now),
    }),
  }
}

pub data SpentPass {
  serial_id: Text,
  serial: Text,
  number: Int,
  title: Text,
  kind: Text,
  spent_at: Moment,
}

pub SpentPass is fields.Fields

// Gives the latest first.
export query history(user: User, db: State) -> List<SpentPass> {
  paid = access.own_openings(db, user).filter(((_, _, opening)) => opening.paid_with != :sample)
  spent = paid.map(((serial_id, number, opening)) => SpentPass {
    serial_id,
    serial: access.serial(db, serial_id).details.title,
    number,
    title: access.episode(db, serial_id, number).title,
    kind: if opening.paid_with is :free { "Free" } else { "Gift" },
    spent_at: opening.opened_at,
  })

  spent.sorted_by(pass => pass.spent_at).reversed()
}
