// Editors give readers gift passes, see how many have been spent, and can take back the rest.
import calls
import fields
import server/backend { Now, Staff, Tx }
import server/members { Member }
import ./access
import ./account
import ./roles
import ./state { database, Gift, Share, State }

pub type PassCount = state.PassCount
pub type GiftNote = state.GiftNote

pub data Reader { id: Text, name: Text, email: Text }

// Editors need no passes, and an invitation may still be withdrawn.
fn can_receive(member: Member) -> Bool {
  roles.with_rank(member.role) is :reader and not member.disabled and not member.invited
}

export query readers(_: Staff) -> List<Reader> {
  database.members().list().items.filter(can_receive).map(member => Reader {
    id: member.id,
    name: account.name_of(database.state(), member.id),
    email: member.name,
  })
}

// The addresses of the accounts that `readers` leaves out.
export query other_emails(_: Staff) -> List<Text> {
  database.members().list().items.filter(it => not can_receive(it)).map(it => copy it.name)
}

pub type Recipients = everyone | chosen(ids: List<Text>)

// With no `serial_id`, the passes are good for any serial.
pub data Terms { serial_id: Text?, passes_each: PassCount, expires_at: Moment, note: GiftNote }

// Returns how many readers got the gift.
export mutation give(_: Staff, edit db: State, edit tx: Tx, to: Recipients, terms: Terms) -> Int {
  // Nobody gets passes on other terms, or without being chosen.
  claim every key: (Text, Text) {
    if db.shares.row(key) != (old db).shares.row(key) {
      db.shares.row(key) == Share { spent: 0 }
        and db.gifts.row(key.1) is some(gift)
        and has_terms(gift, terms)
        and if to is :chosen(ids) { ids.has(key.0) }
    }
  }

  // Everyone who is chosen gets them.
  claim if succeeds and to is :chosen(ids) {
    every id in ids { has_new_share(id, old db, db) }
  }

  // So does each reader who can sign in, if they're for everyone.
  claim if succeeds and to is :everyone {
    every member in (old tx).members.list().items {
      if member.role == 0 and not member.disabled and not member.invited {
        has_new_share(member.id, old db, db)
      }
    }
  }

  Terms { serial_id, passes_each, expires_at, note } = terms
  if serial_id is some(id) { _ = access.serial(db, id) }
  if expires_at <= tx.now {
    fail calls.invalid("That day has already passed.", field: "last_day")
  }

  eligible = tx.members.list().items.filter(can_receive).map(member => copy member.id)
  reader_ids = pick(eligible, to)
  if reader_ids.is_empty() { fail calls.invalid("A gift needs at least one reader.") }

  gift_id = tx.new_id()
  db.gifts.insert(gift_id, Gift { serial_id, passes_each, expires_at, note, given_at: tx.now })
  for done, reader_id in reader_ids {
    // No share has gone, so one that can be inserted is new.
    invariant every key: (Text, Text) {
      if db.shares.row(key) is none { (old db).shares.row(key) is none }
    }

    invariant every id in reader_ids[..done] {
      (old db).shares.row((id, gift_id)) is none and db.shares.row((id, gift_id)) is not none
    }

    db.shares.insert((reader_id, gift_id), Share {})
  }

  prove every id in reader_ids { has_new_share(id, old db, db) }
  reader_ids.size
}

spec fn has_new_share(reader_id: Str, before: State, after: State) -> Bool {
  any gift_id: Text {
    before.shares.row((reader_id, gift_id)) is none
      and after.shares.row((reader_id, gift_id)) is not none
  }
}

spec fn has_terms(gift: Gift, terms: Terms) -> Bool {
  gift.serial_id == terms.serial_id
    and gift.passes_each == terms.passes_each
    and gift.expires_at == terms.expires_at
    and not gift.is_taken_back
}

// Someone who is chosen twice is picked once.
fn pick(eligible: [Text], to: Recipients) -> List<Text> {
  claim if succeeds and to is :chosen(chosen) {
    every id in chosen { result.has(id) }
  }

  :chosen(ids) = to else return eligible
  (allowed, wanted) = (Set.of(eligible), Set.of(ids))
  if not ids.all(id => allowed.has(id)) {
    fail calls.invalid("Someone you chose is no longer a reader, so nothing was given.")
  }

  eligible.filter(id => wanted.has(id))
}

pub type Status = active | spent | expired | taken_back

pub data GivenGift {
  id: Text,
  recipients: Text,
  serial: Text,
  note: Text,
  total: Int,
  spent: Int,
  given_at: Moment,
  expires_at: Moment,
  status: Status,
}

pub GivenGift is fields.Fields

// Gives the newest gift first.
export query given(_: Staff, db: State, now: Now) -> List<GivenGift> {
  db.gifts.all().reversed().to_list().map(((id, gift)) => describe(db, id, gift, now))
}

fn describe(db: State, id: Str, gift: Gift, now: Moment) -> GivenGift {
  total = db.shares.count_by(it => it.gift, id) * gift.passes_each
  spent = db.shares.sum_by(it => it.gift, id)
  GivenGift {
    id,
    recipients: name_or_count_recipients(db, id),
    serial: scope(db, gift),
    note: gift.note,
    total,
    spent,
    given_at: gift.given_at,
    expires_at: gift.expires_at,
    status: status(
      is_spent: spent == total,
      is_taken_back: gift.is_taken_back,
      has_expired: gift.expires_at <= now,
    ),
  }
}

table status(is_spent: Bool, is_taken_back: Bool, has_expired: Bool) -> Status {
  true | _    | _    => :spent
  _    | true | _    => :taken_back
  _    | _    | true => :expired
  _    | _    | _    => :active
}

// Says what a gift's passes are good for.
pub fn scope(db: State, gift: Gift) -> Text {
  if gift.serial_id is some(id) { access.serial(db, id).details.title } else { "Any serial" }
}

fn name_or_count_recipients(db: State, gift_id: Str) -> Text {
  count = db.shares.count_by(it => it.gift, gift_id)
  if count > 3 { return "{count.with_commas()} readers" }
  keys = db.shares.all_with_key(it => it.gift, gift_id).keys()
  keys.map(((reader_id, _)) => account.name_of(db, reader_id)).sorted().join(", ")
}

// A gift's terms never change, so its id is enough to say what the editor saw.
export mutation take_back(_: Staff, edit db: State, id: Text) {
  claim succeeds == ((old db).gifts.row(id) is not none)
  claim if succeeds { db.gifts.row(id)?.is_taken_back == true }
  claim db.gifts.differs_only_at(old db.gifts, id)

  is_found = db.gifts.update(id, gift => { gift.is_taken_back = true })
  if not is_found { fail calls.not_found("There's no such gift.") }
}
