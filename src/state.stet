// What the server saves, and the rules that it follows. Rows are held in memory, and each change is
// synced to a log on disk before the reply is sent.
import server/members
import server/private_rows { Private }
import server/saved_state
import server/store
import ../share/episode { Body, Manuscript }
import ../share/schedule { Schedule }
import ../share/serial { SerialDetails, Title }
import ./roles { Role }
import ./rules/episode_rules
import ./rules/free_pass_rules
import ./rules/gift_rules
import ./rules/opening_rules
import ./rules/people_rules
import ./rules/queue_rules
import ./rules/serial_rules
import ./slots

// A form shows the message that follows each `where`.
pub type UserName = Text
  where not it.is_blank() and it.char_count() <= 100, "Enter a name of up to 100 characters."

pub type PassCount = Int where 1 <= it <= 100, "Give from 1 to 100 passes."
pub type GiftNote = Text where it.char_count() <= 140, "Keep the note to 140 characters."

pub data Serial { details: SerialDetails, created_at: Moment }
pub data Draft { manuscript: Manuscript }

// A serial's drafts that are waiting to be posted, in order.
pub data Queue {
  schedule: Schedule? = none,
  draft_ids: List<Text> = [],
  settled_at: Moment,  // Each slot up to this moment has posted its draft, or has passed for good.
} where has_no_repeats(draft_ids)

pub fn has_no_repeats(ids: [Text]) -> Bool {
  claim result == ids.all_distinct(id => id)

  Set.of(ids).size == ids.size
}

pub data QueueIndexes { next_slot: store.Due }

pub QueueIndexes is store.Indexes<Text, Queue> {
  fn add_keys(edit self, _serial_id: Text, queue: Queue) {
    @next_slot.add(slots.of_first_draft(queue))
  }
}

// What every reader may know of an episode. It accepts a free pass from `free_from` on.
pub data Episode { title: Title, minutes: Int, posted_at: Moment, free_from: Moment }

// With no `serial_id`, its passes are good for any serial.
pub data Gift {
  serial_id: Text?,
  passes_each: PassCount,
  expires_at: Moment,
  note: GiftNote,
  given_at: Moment,
  is_taken_back: Bool = false,
}

// One reader's part of a gift.
pub data Share { spent: Size = 0 }

pub data ShareIndexes { gift: store.Index<Text> }

pub ShareIndexes is store.Indexes<(Text, Text), Share> {
  fn add_keys(edit self, key: (Text, Text), share: Share) { @gift.add_amount(key.1, share.spent) }
}

pub type Payment = free | gift(id: Text) | sample  // The last takes no pass.

// An episode that a reader has opened.
pub data Opening { reader_id: Text, paid_with: Payment, opened_at: Moment }

// Each index is by the serial's id and the episode's number.
pub data OpeningIndexes {
  by_free_pass: store.Index<(Text, Int)>,
  by_gift: store.Index<(Text, Int)>,
}

pub OpeningIndexes is store.Indexes<(Text, Text, Int), Opening> {
  fn add_keys(edit self, key: (Text, Text, Int), opening: Opening) {
    episode = (key.1, key.2)
    match opening.paid_with {
      :free => @by_free_pass.add(episode)
      :gift(_) => @by_gift.add(episode)
      :sample => {}
    }
  }
}

// What a reader last spent a serial's free pass on, and when their next one was due.
pub data Wait { after_episode: Int, until: Moment }

// Only access.stet and `posting.catch_up` can look inside what this returns.
pub fn sealed<T>(take writing: T) -> Private<T> { Private("editors", writing) }

pub type State {
  // By user id. Show these to others, and not email addresses.
  pub names: store.Table<Text, UserName> = store.Table(),
  pub serials: store.Table<Text, Serial> = store.Table(),  // by id

  // By the serial's id and the draft's.
  pub drafts: store.Table<(Text, Text), Private<Draft>> = store.Table(),

  // By the serial's id. A serial has no row until it's given a schedule or a queued draft.
  pub queues: store.Table<Text, Queue, store.InMemory, QueueIndexes> = store.Table(),

  // By the serial's id and the episode's number, which counts from 1.
  pub episodes: store.Table<(Text, Int), Episode> = store.Table(),
  pub texts: store.Table<(Text, Int), Private<Body>> = store.Table(),

  pub gifts: store.Table<Text, Gift> = store.Table(),  // by id

  // By the reader's id and the gift's.
  pub shares: store.Table<(Text, Text), Share, store.InMemory, ShareIndexes> = store.Table(),

  // By the reader's id and the serial's.
  pub waits: store.Table<(Text, Text), Wait> = store.Table(),
  pub bookmarks: store.Table<(Text, Text), Int> = store.Table(),  // the episode they read last

  // By the reader's id, the serial's id and the episode's number.
  pub openings: store.Table<(Text, Text, Int), Opening, store.InMemory, OpeningIndexes> =
    store.Table(),
}

pub State is store.Tables

pub const database = saved_state.Database<State>.new()

// Users sign in with an email address that they've shown is theirs. Their session is in a cookie.
pub const store_options: saved_state.Options = saved_state.Options {
  members: members.Options {
    token_transport: :cookie,
    names: :confirmed_emails,
    // So that an admin who leaves can be removed by another. Any admin can then demote or disable
    // the rest, so say that in your README.
    top_role: Role.admin.rank(),
  },
}

pub State is saved_state.Stored {
  keeps_members = true
  keeps_jobs = true
  staff_role = Role.editor.rank()  // The lowest rank for an export that takes `Staff`.

  // This runs after every change, whichever mutation, job or sign-up made it. If a rule is broken,
  // nothing is saved, and each is also proved never to be. src/rules/ has a file for each subject.
  fn rules(before: State, after: State, edit tx: saved_state.Tx) {
    // A new table won't compile until it's listed here, as a reminder to give it rules.
    State {
      names: _,
      serials: _,
      drafts: _,
      queues: _,
      episodes: _,
      texts: _,
      gifts: _,
      shares: _,
      waits: _,
      bookmarks: _,
      openings: _,
    } = after

    people_rules.only_editors_name_others(before, after, edit tx)
    people_rules.bookmarks_are_ones_own(before, after, edit tx)

    serial_rules.only_editors_change_serials(before, after, edit tx)
    serial_rules.serials_stay(before, after, edit tx)

    episode_rules.posted_episodes_stay(before, after, edit tx)
    episode_rules.new_episodes_are_dated(before, after, edit tx)

    queue_rules.each_slot_posts_a_draft(before, after, edit tx)
    queue_rules.no_slot_is_early_or_repeated(before, after, edit tx)
    queue_rules.edits_only_affect_later_slots(before, after, edit tx)

    opening_rules.openings_stay(before, after, edit tx)
    opening_rules.readers_open_posted_episodes(before, after, edit tx)
    opening_rules.just_samples_take_no_pass(before, after, edit tx)

    free_pass_rules.each_wait_has_an_opening(before, after, edit tx)
    free_pass_rules.none_opens_a_new_episode(before, after, edit tx)
    free_pass_rules.none_is_spent_twice(before, after, edit tx)
    free_pass_rules.waits_end_with_the_period(before, after, edit tx)

    gift_rules.only_editors_give_or_take_back(before, after, edit tx)
    gift_rules.gifts_keep_their_terms(before, after, edit tx)
    gift_rules.only_good_passes_are_spent(before, after, edit tx)

    // Stet only passes the rules' `proved require` lines on, for each change to prove, if this
    // function has one too.
    proved require true
  }

  // These are also tested on all the saved rows, when a new release starts.
  fn invariants(before: State, after: State, edit checks: saved_state.Checks) {
    gift_rules.each_spent_pass_opens_one_episode(before, after, edit checks)
    gift_rules.none_is_spent_twice(before, after, edit checks)
    gift_rules.shares_have_gifts(before, after, edit checks)

    episode_rules.episodes_are_whole(before, after, edit checks)
    episode_rules.numbers_have_no_gaps(before, after, edit checks)

    queue_rules.queues_have_their_own_drafts(before, after, edit checks)

    proved require true  // as in `rules`
  }
}
