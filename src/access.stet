// Who may see and do what. Queries and mutations get their rows from these functions, and don't
// test the user themselves. An export that's only for editors takes `Staff`.
import calls
import server/backend { Staff, User }
import server/private_rows
import ../share/episode { Body, Manuscript }
import ../share/serial { max_sample }
import ./access_spec
import ./posting_spec
import ./roles { Role }
import ./slots
import ./state { Episode, Gift, Opening, Queue, Serial, State, Wait }

pub fn is_editor(user: User) -> Bool { user.role >= Role.editor.rank() }

// Everyone who is signed in may see every serial.
pub fn serial(db: State, id: Str) -> Serial {
  db.serials.get(id) else fail calls.not_found("There's no such serial.")
}

// They may also see every episode's title and dates.
pub fn episode(db: State, serial_id: Str, number: Int) -> Episode {
  db.episodes.get((serial_id, number)) else fail calls.not_found("There's no such episode.")
}

// ## What a user can do with an episode
// These four words mean the same wherever they're used, in the server, the page and the claims.
// - A reader *has opened* an episode once it's saved as theirs, by a pass or by going to it while
//   it's in the sample. That lasts for good.
// - An episode *is a sample* while its number is within its serial's sample, posted or not.
// - A user *may have the text* if they've opened the episode, or are an editor.
// - An episode *is open* for a user who needs no pass for it, and is otherwise *locked*. So a
//   sample episode is open even before a reader has opened it and may have its text.

pub fn has_opened(db: State, user: User, serial_id: Str, number: Int) -> Bool {
  db.openings.has((user.id, serial_id, number))
}

pub fn is_sample(db: State, serial_id: Str, number: Int) -> Bool {
  claim result == access_spec.is_sample(db, serial_id, number)

  // The first test saves copying the serial's row for each episode of a long list.
  1 <= number <= max_sample
    and db.serials.get(serial_id) is some(it)
    and number <= it.details.sample
}

pub fn may_have_text(db: State, user: User, serial_id: Str, number: Int) -> Bool {
  is_editor(user) or has_opened(db, user, serial_id, number)
}

pub fn is_open(db: State, user: User, serial_id: Str, number: Int) -> Bool {
  // A reader is never locked out of what they've paid for.
  claim if access_spec.has_opened(db, user.id, serial_id, number) { result }

  may_have_text(db, user, serial_id, number) or is_sample(db, serial_id, number)
}

// Returns none for a reader who hasn't opened the episode. There's no other way to its text.
pub fn text(db: State, user: User, serial_id: Str, number: Int) -> Body? {
  // A reader is only given the text of what they've opened, and `State.rules` never undoes that.
  claim if result is not none { access_spec.may_have_text(db, user, serial_id, number) }

  if not may_have_text(db, user, serial_id, number) { return none }
  stored = try db.texts.get((serial_id, number))
  stored.read(private_rows.read_as(stored.owner))
}

// ## Drafts and queues

// Only an editor has a `Staff` to pass.
pub fn draft(db: State, _: Staff, serial_id: Str, id: Str) -> Manuscript {
  stored = db.drafts.get((serial_id, id))
    else fail calls.not_found("That draft has been posted or deleted.")
  stored.read(private_rows.read_as(stored.owner))?.manuscript else never
}

// A serial begins with no schedule and an empty queue.
pub fn queue(db: State, _: Staff, serial_id: Str) -> Queue {
  db.queues.get(serial_id) else Queue { settled_at: serial(db, serial_id).created_at }
}

// This is all that a reader may learn from a queue.
pub fn next_episode_at(db: State, serial_id: Str) -> Moment? {
  claim result == posting_spec.first_slot(db, serial_id)

  slots.of_first_draft(try db.queues.get(serial_id))
}

// ## A reader's own rows

// A gift, and how many of its passes one reader hasn't spent.
pub data HeldGift { id: Text, gift: Gift, left: Int }

pub fn own_gifts(db: State, user: User) -> List<HeldGift> {
  claim every held in result {
    db.gifts.row(held.id) == held.gift
      and db.shares.row((user.id, held.id)) is some(share)
      and held.left == held.gift.passes_each - share.spent
  }

  claim every id: Text {
    if db.shares.row((user.id, id)) is not none { result.any(held => held.id == id) }
  }

  claim every j in 0..result.size, i in 0..j { result[i].id != result[j].id }

  db.shares.all().under(user.id).to_list().map(((key, share)) => {
    gift = db.gifts.get(key.1) else panic("a gift is never removed")
    HeldGift { id: key.1, left: gift.passes_each - share.spent, gift }
  })
}

pub fn own_wait(db: State, user: User, serial_id: Str) -> Wait? {
  db.waits.get((user.id, serial_id))
}

pub fn own_bookmark(db: State, user: User, serial_id: Str) -> Int? {
  db.bookmarks.get((user.id, serial_id))
}

pub fn opened_count(db: State, user: User, serial_id: Str) -> Int {
  db.openings.count_under((user.id, serial_id))
}

// Each comes with its serial's id and its episode's number.
pub fn own_openings(db: State, user: User) -> List<(Text, Int, Opening)> {
  db.openings.all().under(user.id).to_list().map(((key, opening)) => (key.1, key.2, opening))
}
