// The proof that `spendable` lists each gift pass as often as the reader holds it.
part of wallet

// Whether `listed` has all that the reader holds of the gifts that are `done`, and nothing else.
spec fn lists_passes_of(
  done: [HeldGift],
  listed: [GiftPass],
  db: State,
  user: User,
  serial_id: Str,
  now: Moment,
) -> Bool {
  every pass: GiftPass {
    listed.count(it => it == pass)
      == if done.any(it => it.id == pass.gift_id) {
        holdings.gift_passes_held(db, user.id, serial_id, now, pass)
      } else {
        0
      }
  }
}

proof fn listing_one_more(
  done: [HeldGift],
  listed: [GiftPass],
  next: HeldGift,
  pass: GiftPass,
  db: State,
  user: User,
  serial_id: Str,
  now: Moment,
) {
  require lists_passes_of(done, listed, db, user, serial_id, now)
  require pass.gift_id == next.id, not done.any(it => it.id == next.id)
  require 0 < next.left <= 100,
    next.left == holdings.gift_passes_held(db, user.id, serial_id, now, pass)
  claim lists_passes_of(
    done + [next],
    listed + List.filled(next.left, pass),
    db,
    user,
    serial_id,
    now,
  )

  // The passes of one gift are all alike.
  prove every other: GiftPass {
    if other.gift_id == next.id and other != pass {
      holdings.gift_passes_held(db, user.id, serial_id, now, other) == 0
    }
  }
}
