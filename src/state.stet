// What the server saves, and the rules that it follows. Rows are held in memory, and each change is
// synced to a log on disk before the reply is sent.
import server/members
import server/private_rows { Private }
import server/saved_state
import server/store
import ../share/episode { Body, Manuscript }
import ../share/schedule { Schedule }
import ../share/serial { SerialDetails, Title }
import ./editing_rules
import ./posting_rules
import ./roles { Role }
import ./slots
import ./spending_rules

// A form shows the message that follows each `where`.
pub type UserName = Text
  where not it.is_blank() and it.char_count() <= 100, "Enter a name of up to 100 characters."

pub type PassCount = Int where 1 <= it <= 100, "Give from 1 to 100 passes."
pub type GiftNote = Text where it.char_count() <= 140, "Keep the note to 140 characters."

pub data Serial { details: SerialDetails, created_at: Moment }
pub data Draft { manuscript: Manuscript }

// A serial's drafts that are waiting to be posted, in order.
pub data Queue {
  schedule: Schedule? = none,
  draft_ids: List<Text> = [],
  settled_at: Moment,  // Each slot up to this moment has posted its draft, or has passed for good.
} where has_no_repeats(draft_ids)

pub fn has_no_repeats(ids: [Text]) -> Bool {
  claim result == ids.all_distinct(id => id)

  Set.of(ids).size == ids.size
}

pub data QueueIndexes { next_slot: store.Due }

pub QueueIndexes is store.Indexes<Text, Queue> {
  fn add_keys(edit self, _serial_id: Text, queue: Queue) {
    @next_slot.add(slots.of_first_draft(queue))
  }
}

// What every reader may know of an episode. It accepts a free pass from `free_from` on.
pub data Episode { title: Title, minutes: Int, posted_at: Moment, free_from: Moment }

// With no `serial_id`, its passes are good for any serial.
pub data Gift {
  serial_id: Text?,
  passes_each: PassCount,
  expires_at: Moment,
  note: GiftNote,
  given_at: Moment,
  is_taken_back: Bool = false,
}

// One reader's part of a gift.
pub data Share { spent: Size = 0 }

pub data ShareIndexes { gift: store.Index<Text> }

pub ShareIndexes is store.Indexes<(Text, Text), Share> {
  fn add_keys(edit self, key: (Text, Text), share: Share) { @gift.add_amount(key.1, share.spent) }
}

pub type Payment = free | gift(id: Text) | sample  // The last takes no pass.

// An episode that a reader has opened.
pub data Opening { reader_id: Text, paid_with: Payment, opened_at: Moment }

// Each index is by the serial's id and the episode's number.
pub data OpeningIndexes {
  by_free_pass: store.Index<(Text, Int)>,
  by_gift: store.Index<(Text, Int)>,
}

pub OpeningIndexes is store.Indexes<(Text, Text, Int), Opening> {
  fn add_keys(edit self, key: (Text, Text, Int), opening: Opening) {
    episode = (key.1, key.2)
    match opening.paid_with {
      :free => @by_free_pass.add(episode)
      :gift(_) => @by_gift.add(episode)
      :sample => {}
    }
  }
}

// What a reader last spent a serial's free pass on, and when their next one was due.
pub data Wait { after_episode: Int, until: Moment }

// Only access.stet and `posting.catch_up` can look inside what this returns.
pub fn sealed<T>(take writing: T) -> Private<T> { Private("editors", writing) }

pub type State {
  // By user id. Show these to others, and not email addresses.
  pub names: store.Table<Text, UserName> = store.Table(),
  pub serials: store.Table<Text, Serial> = store.Table(),  // by id

  // By the serial's id and the draft's.
  pub drafts: store.Table<(Text, Text), Private<Draft>> = store.Table(),

  // By the serial's id. A serial has no row until it's given a schedule or a queued draft.
  pub queues: store.Table<Text, Queue, store.InMemory, QueueIndexes> = store.Table(),

  // By the serial's id and the episode's number, which counts from 1.
  pub episodes: store.Table<(Text, Int), Episode> = store.Table(),
  pub texts: store.Table<(Text, Int), Private<Body>> = store.Table(),

  pub gifts: store.Table<Text, Gift> = store.Table(),  // by id

  // By the reader's id and the gift's.
  pub shares: store.Table<(Text, Text), Share, store.InMemory, ShareIndexes> = store.Table(),

  // By the reader's id and the serial's.
  pub waits: store.Table<(Text, Text), Wait> = store.Table(),
  pub bookmarks: store.Table<(Text, Text), Int> = store.Table(),  // the episode they read last

  // By the reader's id, the serial's id and the episode's number.
  pub openings: store.Table<(Text, Text, Int), Opening, store.InMemory, OpeningIndexes> =
    store.Table(),
}

pub State is store.Tables

pub const database = saved_state.Database<State>.new()

// Users sign in with an email address that they've shown is theirs. Their session is in a cookie.
pub const store_options: saved_state.Options = saved_state.Options {
  members: members.Options {
    token_transport: :cookie,
    names: :confirmed_emails,
    // So that an admin who leaves can be removed by another. Any admin can then demote or disable
    // the rest, so say that in your README.
    top_role: Role.admin.rank(),
  },
}

pub State is saved_state.Stored {
  keeps_members = true
  keeps_jobs = true
  staff_role = Role.editor.rank()  // The lowest rank for an export that takes `Staff`.

  // This runs after every change, whichever mutation, job or sign-up made it. If a rule is broken,
  // nothing is saved. Those with `proved require` are also proved never to be.
  fn rules(before: State, after: State, edit tx: saved_state.Tx) {
    // A new table won't compile until it's listed here. Those with `_` are read by
    // editing_rules.stet, posting_rules.stet and spending_rules.stet.
    State {
      names,
      serials: _,
      drafts: _,
      queues: _,
      episodes: _,
      texts: _,
      gifts: _,
      shares: _,
      waits: _,
      bookmarks,
      openings,
    } = after

    is_editor = tx.role >= Role.editor.rank()

    only_own_name = names.all_changes(before.names, (member_id, _, _) => member_id == tx.user_id)
    may_name = only_own_name or is_editor
    kept_names = tx.keeps_rule("only an editor can set someone else's name", may_name)
    proved require kept_names

    only_own_place = bookmarks.all_changes(before.bookmarks, (key, _, _) => key.0 == tx.user_id)
    kept_bookmarks = tx.keeps_rule("nobody moves someone else's bookmark", only_own_place)
    proved require kept_bookmarks

    may_edit = is_editor or posting_rules.only_follows_schedules(before, after)
    kept_editors = tx.keeps_rule("only an editor can change a serial", may_edit)
    proved require kept_editors

    stays_created = editing_rules.keeps_serials(before, after)
    kept_serials = tx.keeps_rule("a serial stays, and so does its date", stays_created)
    proved require kept_serials

    stays_posted = editing_rules.keeps_posted_episodes(before, after)
    kept_posted = tx.keeps_rule("a posted episode stays, and so does its date", stays_posted)
    proved require kept_posted

    is_dated = editing_rules.dates_new_episodes(before, after, tx.now)
    kept_dates = tx.keeps_rule("an episode is new for as long as its serial says", is_dated)
    proved require kept_dates

    uses_slots = posting_rules.posts_at_each_slot(before, after)
    kept_slots = tx.keeps_rule("each slot posts the first queued draft", uses_slots)
    proved require kept_slots

    is_on_time = posting_rules.settles_slots_once(before, after, tx.now)
    kept_time = tx.keeps_rule("no slot comes early or twice", is_on_time)
    proved require kept_time

    is_afterwards = posting_rules.catches_up_first(before, after, tx.now)
      or posting_rules.only_follows_schedules(before, after)
    kept_order = tx.keeps_rule("an edit only affects the slots after it", is_afterwards)
    proved require kept_order

    may_give = is_editor or editing_rules.leaves_gifts_alone(before, after)
    kept_givers = tx.keeps_rule("only an editor can give or take back passes", may_give)
    proved require kept_givers

    has_same_terms = editing_rules.keeps_gift_terms(before, after)
    kept_terms = tx.keeps_rule("a gift can be taken back, but not changed", has_same_terms)
    proved require kept_terms

    kept_open = tx.keeps_rule(
      "an opened episode stays open for good",
      openings.all_old_rows(before.openings, _ => false),
    )
    proved require kept_open

    kept_free_passes = tx.keeps_rule(
      "a free pass is only spent by opening an episode",
      spending_rules.loses_no_free_pass(before, after),
    )
    proved require kept_free_passes

    kept_good_passes = tx.keeps_rule(
      "a reader opens an episode with their own pass that's good for it",
      spending_rules.spends_only_good_passes(before, after, tx.user_id, tx.now),
    )
    proved require kept_good_passes

    kept_samples = tx.keeps_rule(
      "no pass is spent on a sample episode",
      spending_rules.spends_none_on_samples(before, after),
    )
    proved require kept_samples

    kept_locks = tx.keeps_rule(
      "only a sample episode opens without a pass",
      spending_rules.gives_only_samples(before, after),
    )
    proved require kept_locks

    kept_free_once = tx.keeps_rule(
      "no free pass is spent twice",
      spending_rules.waits_between_free_passes(before, after, tx.now),
    )
    proved require kept_free_once

    kept_periods = tx.keeps_rule(
      "a wait ends when the waiting period does",
      spending_rules.waits_out_the_period(before, after, tx.now),
    )
    proved require kept_periods
  }

  // These are also tested on all the saved rows, when a new release starts.
  fn invariants(before: State, after: State, edit checks: saved_state.Checks) {
    kept_counts = checks.keeps_rule(
      "each gift pass that's spent opens one episode",
      spending_rules.counts_spent_gifts(before, after),
    )
    proved require kept_counts

    kept_gifts_once = checks.keeps_rule(
      "no gift pass is spent twice",
      spending_rules.stays_within_gifts(before, after),
    )
    proved require kept_gifts_once

    has_gifts = editing_rules.shares_have_gifts(before, after)
    kept_shares = checks.keeps_rule("a reader's share is of a gift that exists", has_gifts)
    proved require kept_shares

    is_whole = editing_rules.episodes_are_whole(before, after)
    kept_whole = checks.keeps_rule("an episode has a serial and a text", is_whole)
    proved require kept_whole

    has_no_gaps = posting_rules.leaves_no_gaps(before, after)
    kept_numbers = checks.keeps_rule("episode numbers have no gaps", has_no_gaps)
    proved require kept_numbers

    has_drafts = posting_rules.queues_have_drafts(before, after)
    kept_queues = checks.keeps_rule("a queue has only its own serial's drafts", has_drafts)
    proved require kept_queues
  }
}
