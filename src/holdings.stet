// The words in which claims say what a reader holds. They read the saved rows themselves, and share
// no code with what they judge, so don't merge them with wallet.stet or access.stet.
import ./passes { GiftPass, Pass }
import ./state { State }

// When a reader's next free pass arrives, or arrived. It's none if there's no such serial.
pub spec fn free_pass_due(db: State, reader_id: Str, serial_id: Str) -> Moment? {
  serial = db.serials.row(serial_id) else return none
  db.waits.row((reader_id, serial_id))?.until else serial.created_at
}

pub spec fn holds_free_pass(
  db: State,
  reader_id: Str,
  serial_id: Str,
  now: Moment,
  expiry: Moment,
) -> Bool {
  db.serials.row(serial_id) is some(serial)
    and free_pass_due(db, reader_id, serial_id) is some(due)
    and passes.ends_current_period(expiry, due, serial.details.wait_hours, now)
}

// How many of this gift pass a reader could spend on the serial now.
pub spec fn gift_passes_held(
  db: State,
  reader_id: Str,
  serial_id: Str,
  now: Moment,
  pass: GiftPass,
) -> Int {
  gift = db.gifts.row(pass.gift_id) else return 0
  share = db.shares.row((reader_id, pass.gift_id)) else return 0
  is_as_given =
    pass.expires_at == gift.expires_at and pass.is_for_any_serial == (gift.serial_id is none)
  is_good = now < gift.expires_at
    and not gift.is_taken_back
    and (gift.serial_id is none or gift.serial_id == serial_id)
  if is_as_given and is_good { max(gift.passes_each - share.spent, 0) } else { 0 }
}

pub spec fn passes_held(db: State, reader_id: Str, serial_id: Str, now: Moment, pass: Pass) -> Int {
  match pass {
    :free(expiry) => Int(holds_free_pass(db, reader_id, serial_id, now, expiry))
    :gift(gift) => gift_passes_held(db, reader_id, serial_id, now, gift)
  }
}
