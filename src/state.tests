// These tests break each rule in `State.rules` on purpose. The mutations never do, so nothing else
// would notice if a rule were weakened or removed.
import ../share/serial { SampleSize }
import ./helpers { twice_weekly }
import ./posting

const now = Moment.from_seconds(1_000_000)
const in_a_week = now + 24h * 7
const period_end = Moment.epoch() + 24h * 12

// Tides has three episodes, of which the last is new. Ann has a gift of two passes, and three that
// are no good. Cy has just spent a free pass.
fn tides_state() -> State {
  var db = State {}
  details = SerialDetails { title: "Tides", author: "Ines", blurb: "" }
  db.serials.put("tides", Serial { details, created_at: Moment.epoch() })
  for number in 1..=3 { post(edit db, number, free_from: now + 1h * (number - 2)) }

  give(edit db, "ann", "welcome", good_gift)
  give(edit db, "ann", "expired", Gift { ..good_gift, expires_at: now })
  give(edit db, "ann", "taken back", Gift { ..good_gift, is_taken_back: true })
  give(edit db, "ann", "elsewhere", Gift { ..good_gift, serial_id: "other" })
  spend_free(edit db, "cy", 1)
  db
}

fn open(edit db: State, reader_id: Str, number: Int, paid_with: Payment) {
  db.openings.put((reader_id, "tides", number), Opening { reader_id, paid_with, opened_at: now })
}

fn spend_free(edit db: State, reader_id: Str, number: Int, until: Moment = period_end) {
  open(edit db, reader_id, number, :free)
  db.waits.put((reader_id, "tides"), Wait { after_episode: number, until })
}

fn spend_gift(edit db: State, gift_id: Str, count: Size) {
  for number in 1..=count { open(edit db, "ann", number, :gift(gift_id)) }
  db.shares.put(("ann", gift_id), Share { spent: count })
}

const good_gift = Gift {
  serial_id: "tides",
  passes_each: 2,
  expires_at: now + 1ms,
  note: "",
  given_at: now,
}

fn give(edit db: State, reader_id: Str, gift_id: Str, gift: Gift) {
  db.gifts.put(gift_id, gift)
  db.shares.put((reader_id, gift_id), Share {})
}

fn post(edit db: State, number: Int, free_from: Moment, posted_at: Moment = now) {
  episode = Episode { title: "Ebb", minutes: 1, posted_at, free_from }
  db.episodes.put(("tides", number), episode)
  db.texts.put(("tides", number), sealed("The text."))
}

// Returns the name of the rule that stops `user_id` from making this edit. Only Eve is an editor.
fn refusal(user_id: Str, make_edit: fn(edit State)) -> Text? {
  refusal_from(tides_state(), user_id, make_edit)
}

fn refusal_from(before: State, user_id: Str, make_edit: fn(edit State)) -> Text? {
  role = if user_id == "eve" { Role.editor } else { Role.reader }
  var after = copy before, tx = saved_state.fake_tx(user_id, now, role.rank())
  make_edit(edit after)
  saved_state.run_rules(before, after, edit tx)
  tx.broken_rule.map(rule => "{rule.text()}")
}

test "only an editor can set someone else's name" {
  expect refusal(each("ann", "eve"), db => db.names.put("ann", "Ann")) is none
  expect refusal("bo", db => db.names.put("ann", "Ann"))
    == "only an editor can set someone else's name"
}

test "nobody moves someone else's bookmark" {
  expect refusal("ann", db => db.bookmarks.put(("ann", "tides"), 1)) is none
  expect refusal("eve", db => db.bookmarks.put(("ann", "tides"), 1))
    == "nobody moves someone else's bookmark"
}

test "only an editor can change a serial" {
  rule = "only an editor can change a serial"
  draft = sealed(Draft { manuscript: Manuscript { title: "Ebb", body: "The text." } })
  expect refusal("eve", db => post(edit db, 4, in_a_week)) is none
  expect refusal("ann", db => db.serials.remove("tides")) == rule
  expect refusal("ann", db => db.drafts.put(("tides", "1"), draft)) == rule
  expect refusal("ann", db => db.texts.put(("tides", 1), sealed("Mine."))) == rule
  expect refusal("ann", db => {
    _ = db.episodes.update(("tides", 1), it => { it.title = "Mine" })
  }) == rule
}

test "a serial stays, and so does its date" {
  rule = "a serial stays, and so does its date"
  expect refusal("eve", db => {
    _ = db.serials.update("tides", it => { it.details.wait_hours = 1 })
  }) is none

  expect refusal("eve", db => db.serials.remove("tides")) == rule
  expect refusal("eve", db => {
    _ = db.serials.update("tides", it => { it.created_at = now })
  }) == rule
}

test "a posted episode stays, and so does its date" {
  rule = "a posted episode stays, and so does its date"
  expect refusal("eve", db => db.texts.put(("tides", 3), sealed("Corrected."))) is none
  expect refusal("eve", db => db.episodes.remove(("tides", 3))) == rule
  expect refusal("eve", db => db.texts.remove(("tides", 3))) == rule
  expect refusal("eve", db => post(edit db, 3, now + 2h)) == rule
}

test "an episode is new for as long as its serial says" {
  free_from = each(now, in_a_week - 1ms, in_a_week + 1ms)
  expect refusal("eve", db => post(edit db, 4, free_from))
    == "an episode is new for as long as its serial says"
}

test "an episode has a serial and a text" {
  expect refusal("eve", db => {
    post(edit db, 4, in_a_week)
    db.texts.remove(("tides", 4))
  }) == "an episode has a serial and a text"
}

test "a reader's share is of a gift that exists" {
  expect refusal("eve", db => db.shares.put(("bo", "missing"), Share {}))
    == "a reader's share is of a gift that exists"
}

test "only an editor can give or take back passes" {
  rule = "only an editor can give or take back passes"
  expect refusal("eve", db => give(edit db, "bo", "more", good_gift)) is none
  expect refusal("bo", db => db.shares.put(("bo", "welcome"), Share {})) == rule
  expect refusal("bo", db => db.gifts.put("welcome", Gift { ..good_gift, is_taken_back: true }))
    == rule
}

test "a gift can be taken back, but not changed" {
  rule = "a gift can be taken back, but not changed"
  expect refusal("eve", db => db.gifts.put("welcome", Gift { ..good_gift, is_taken_back: true }))
    is none
  expect refusal("eve", db => db.gifts.put("welcome", Gift { ..good_gift, passes_each: 1 })) == rule
  expect refusal("eve", db => db.gifts.remove("welcome")) == rule
  expect refusal("eve", db => db.shares.remove(("ann", "welcome"))) == rule
}

test "an opened episode stays open for good" {
  expect refusal(each("cy", "eve"), db => db.openings.remove(("cy", "tides", 1)))
    == "an opened episode stays open for good"
}

test "a free pass is only spent by opening an episode" {
  rule = "a free pass is only spent by opening an episode"
  expect refusal("cy", db => db.waits.remove(("cy", "tides"))) == rule
  wait = Wait { after_episode: each(1, 2), until: now + 1h }
  expect refusal("cy", db => db.waits.put(("cy", "tides"), wait)) == rule
}

test "nobody opens an episode for someone else" {
  rule = "a reader only opens a posted episode, and only for themselves"
  expect refusal("eve", db => spend_gift(edit db, "welcome", 1)) == rule
  expect refusal("bo", db => spend_free(edit db, "ann", 1)) == rule

  // An opening names its reader twice.
  by_ann = Opening { reader_id: "ann", paid_with: :gift("welcome"), opened_at: now }
  expect refusal(each("ann", "bo"), db => db.openings.put(("bo", "tides", 1), by_ann)) == rule
}

test "only a posted episode is opened" {
  var before = tides_state()
  set_sample(edit before, 5)
  paid_with: Payment = each(:sample, :free, :gift("welcome"))
  expect refusal_from(before, "ann", db => open(edit db, "ann", 4, paid_with))
    == "a reader only opens a posted episode, and only for themselves"
}

test "a gift pass is only spent while it's good, and on its own serial" {
  expect refusal("ann", db => spend_gift(edit db, "welcome", 2)) is none
  bad_gift = each("expired", "taken back", "elsewhere")
  expect refusal("ann", db => spend_gift(edit db, bad_gift, 1))
    == "a gift pass is only spent while it's good, and on its own serial"
}

test "a free pass never opens a new episode" {
  expect refusal("ann", db => spend_free(edit db, "ann", 2)) is none
  expect refusal("ann", db => spend_free(edit db, "ann", 3))
    == "a free pass never opens a new episode"

  // Nor does it behind a wait that names an older one.
  expect refusal("ann", db => {
    for number in [3, 2] { spend_free(edit db, "ann", number) }
  }) == "no free pass is spent twice"
}

test "no free pass is spent twice" {
  rule = "no free pass is spent twice"
  expect refusal("cy", db => spend_free(edit db, "cy", 2)) == rule
  expect refusal("ann", db => open(edit db, "ann", 1, :free)) == rule
  expect refusal("ann", db => {
    for number in 1..=2 { spend_free(edit db, "ann", number) }
  }) == rule
}

test "a wait ends when the waiting period does" {
  until = each(now + 1ms, now + 24h, period_end - 1ms, period_end + 1ms, period_end + 24h)
  expect refusal("ann", db => spend_free(edit db, "ann", 1, until: until))
    == "a wait ends when the waiting period does"
}

test "each gift pass that's spent opens one episode, and none is spent twice" {
  rule = "each gift pass that's spent opens one episode"
  expect refusal("bo", db => open(edit db, "bo", 1, :gift("welcome"))) == rule
  expect refusal("ann", db => open(edit db, "ann", 1, :gift("welcome"))) == rule
  expect refusal("ann", db => db.shares.put(("ann", "welcome"), Share { spent: 1 })) == rule
  expect refusal("ann", db => spend_gift(edit db, "welcome", 3)) == "no gift pass is spent twice"
}

// ## Samples

fn set_sample(edit db: State, sample: SampleSize) {
  _ = db.serials.update("tides", it => { it.details.sample = sample })
}

// The same as `refusal`, while the first episode is in the sample.
fn refusal_with_sample(user_id: Str, make_edit: fn(edit State)) -> Text? {
  var before = tides_state()
  set_sample(edit before, 1)
  refusal_from(before, user_id, make_edit)
}

test "only an editor changes a sample" {
  expect refusal("eve", db => set_sample(edit db, 1)) is none
  expect refusal("ann", db => set_sample(edit db, 1)) == "only an editor can change a serial"
}

test "no pass is spent on a sample episode" {
  rule = "a sample episode takes no pass, and any other takes one"
  expect refusal_with_sample("ann", db => spend_free(edit db, "ann", 2)) is none
  expect refusal_with_sample("ann", db => spend_free(edit db, "ann", 1)) == rule
  expect refusal_with_sample("ann", db => spend_gift(edit db, "welcome", 1)) == rule
}

test "only a sample episode opens without a pass, and only for the reader who asks" {
  expect refusal_with_sample("ann", db => open(edit db, "ann", 1, :sample)) is none
  expect refusal_with_sample("ann", db => open(edit db, "ann", 2, :sample))
    == "a sample episode takes no pass, and any other takes one"
  expect refusal_with_sample("bo", db => open(edit db, "ann", 1, :sample))
    == "a reader only opens a posted episode, and only for themselves"
}

// ## Schedules and queues

// It's Monday afternoon, and the last slot was on Thursday.
const last_slot = Moment.epoch() + 24h * 7 + 23h
const coming_slot = last_slot + 24h * 4

// Anchor and Buoy are queued, and Anchor is overdue. Dune is a plain draft.
fn queued_state() -> State {
  var db = tides_state()
  for id in ["anchor", "buoy", "dune"] { write(edit db, id, "The text.") }
  db.queues.put("tides", Queue {
    schedule: twice_weekly,
    draft_ids: ["anchor", "buoy"],
    settled_at: last_slot - 1h,
  })

  db
}

fn write(edit db: State, id: Str, body: Body) {
  db.drafts.put(("tides", id), sealed(Draft { manuscript: Manuscript { title: "Ebb", body } }))
}

fn settle(edit db: State, left: List<Text>, settled_at: Moment) {
  db.queues.put("tides", Queue { schedule: twice_weekly, draft_ids: left, settled_at })
}

fn post_draft(edit db: State, id: Str, number: Int, slot: Moment) {
  post(edit db, number, slot + 24h * 7, posted_at: slot)
  db.drafts.remove(("tides", id))
}

// The same as `refusal`, for an edit that's made in the change that rightly posts Anchor.
fn refusal_at_slot(user_id: Str, make_edit: fn(edit State)) -> Text? {
  refusal_from(queued_state(), user_id, db => {
    post_draft(edit db, "anchor", 4, last_slot)
    settle(edit db, ["buoy"], now)
    make_edit(edit db)
  })
}

test "a job can post a draft at its slot, and do nothing else" {
  rule = "only an editor can change a serial"
  expect refusal_at_slot("", db => settle(edit db, ["buoy"], last_slot)) is none
  expect refusal_at_slot("", db => settle(edit db, ["buoy", "dune"], now)) == rule
  expect refusal_at_slot("", db => settle(edit db, [], now)) == rule
  expect refusal_at_slot("", db => db.drafts.remove(("tides", "dune"))) == rule
  expect refusal_at_slot("", db => post(edit db, 5, in_a_week)) == rule
  expect refusal_at_slot("", db => {
    _ = db.queues.update("tides", it => { it.schedule = none })
  }) == rule

  expect refusal("ann", db => settle(edit db, [], now)) == rule
}

test "each slot posts the first queued draft" {
  rule = "each slot posts the first queued draft"
  expect refusal_from(queued_state(), "eve", db => settle(edit db, ["buoy"], now)) == rule
  expect refusal_at_slot("eve", db => write(edit db, "anchor", "The text.")) == rule
  expect refusal_at_slot("eve", db => db.episodes.remove(("tides", 4))) == rule
}

test "a slot's episode is dated at the slot, and is new for as long as its serial said then" {
  rule = "an episode is new for as long as its serial says"
  expect refusal_at_slot("eve", db => post(edit db, 4, last_slot + 24h * 7)) == rule
  expect refusal_at_slot("eve", db => {
    _ = db.serials.update("tides", it => { it.details.new_days = 1 })
    post(edit db, 4, last_slot + 24h, posted_at: last_slot)
  }) == rule

  // One that's posted by hand afterwards is dated now, and doesn't excuse the slot's.
  expect refusal_at_slot("eve", db => post(edit db, 5, in_a_week)) is none
  expect refusal_at_slot("eve", db => {
    for number in 4..=5 { post(edit db, number, in_a_week) }
  }) == rule
}

test "no slot comes early or twice" {
  rule = "no slot comes early or twice"
  expect refusal_at_slot("", db => {
    post_draft(edit db, "buoy", 5, coming_slot)
    settle(edit db, [], coming_slot)
  }) == rule

  expect refusal_from(queued_state(), "eve", db => settle(edit db, [], last_slot - 2h)) == rule
  expect refusal_from(queued_state(), "eve", db => db.queues.remove("tides")) == rule
}

test "an edit only affects the slots after it" {
  rule = "an edit only affects the slots after it"
  expect refusal_at_slot("eve", db => write(edit db, "buoy", "Changed.")) is none
  expect refusal_from(queued_state(), "eve", db => write(edit db, "anchor", "Changed.")) == rule
  expect refusal_from(queued_state(), "eve", db => settle(edit db, ["buoy"], last_slot - 1h))
    == rule
  expect refusal_from(queued_state(), "eve", db => post(edit db, 4, in_a_week)) == rule
  expect refusal_from(queued_state(), "eve", db => {
    _ = db.serials.update("tides", it => { it.details.new_days = 1 })
  }) == rule
}

test "only a slot's episode can be dated in the past" {
  last = each(5, 6)
  expect refusal_at_slot("eve", db => {
    for number in 5..=last {
      post(edit db, number, last_slot + 24h * 7, posted_at: last_slot)
    }
  }) == "an episode is new for as long as its serial says"
}

test "the rules are quick to pass an edit that first makes up a thousand slots" {
  var before = tides_state()
  ids = List.filled_by(1000, i => "draft {i}")
  for id in ids { write(edit before, id, "The text.") }
  settle(edit before, ids, now - 24h * 4000)
  expect refusal_from(before, "eve", db => {
    posting.catch_up(edit db, "tides", now)
    expect db.episodes.size() == 1003
  }) is none
}

test "episode numbers have no gaps" {
  number = each(0, 5)
  expect refusal("eve", db => post(edit db, number, in_a_week)) == "episode numbers have no gaps"

  // Nor does a gap let a wrong date through, though no episode is then the latest by its number.
  expect refusal("eve", db => {
    post(edit db, 4, now)
    post(edit db, 6, in_a_week)
  }) == "episode numbers have no gaps"
}

test "a queue has only its own serial's drafts" {
  rule = "a queue has only its own serial's drafts"
  expect refusal_at_slot("eve", db => settle(edit db, ["buoy", "dune"], now)) is none
  expect refusal_at_slot("eve", db => settle(edit db, ["buoy", "stray"], now)) == rule
  expect refusal_at_slot("eve", db => db.drafts.remove(("tides", "buoy"))) == rule
}
