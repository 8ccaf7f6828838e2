// Proves that nothing a reader is sent depends on a secret. The secrets are the writing, which is
// the drafts and the texts that the reader may not have, and all of a queue but when its first
// draft comes. Nothing calls this code. Each proof makes its calls twice, on saved data that
// differs only in secrets, and compares the replies and refusals.
//
// Each export that a reader can call on the saved data goes in just one place here:
// - A query that says when the next episode comes goes in `announcements_hide_secrets`.
// - A query that gives an episode's text, or a mutation, gets a proof like those at the end.
// - Any other query goes in `queries_hide_secrets`.
import calls { Seen }
import server/backend { Now, User }
import ./access
import ./account
import ./library
import ./posting_spec
import ./reading
import ./roles { Role }
import ./runs { Plan, Run }
import ./slots
import ./state { Queue, State }
import ./wallet

// Any arguments that a reader's call might have.
pub data Asking { user: User, now: Now, serial_id: Text, number: Int, run: Run, seen: Seen<Plan> }

type Outcome<T, E> = replied(T) | refused(E)

fn outcome<T, E>(call: fn() -> T fails E) -> Outcome<T, E> {
  :replied(call() catch refusal { return :refused(refusal) })
}

fn with_writing_of(db: State, other: State) -> State {
  State { ..copy db, texts: copy other.texts, drafts: copy other.drafts }
}

fn with_secrets_of(db: State, other: State) -> State {
  State { ..with_writing_of(db, other), queues: copy other.queues }
}

// ## Queries that go by no secret

pub fn queries_hide_secrets(db: State, other: State, asking: Asking) -> ProofOnly<Bool>
    fails nothing {
  claim result

  Asking { user, now, serial_id, run, .. } = asking
  replies = [copy db, with_secrets_of(db, other)].map(
    world => (
      outcome(() => account.my_name(user, world)),
      outcome(() => runs.preview(user, world, now, run)),
      outcome(() => wallet.for_serial(user, world, now, serial_id)),
      outcome(() => wallet.all_passes(user, world, now)),
      outcome(() => wallet.history(user, world)),
    )
  )

  proof_only(identical(replies[0], replies[1]))
}

// ## Queries that say when the next episode comes

// The writing is swapped, and so is one serial's queue, for any other whose first draft comes at
// the same time.
pub fn announcements_hide_secrets(
  db: State,
  other: State,
  id: Str,
  queue: Queue,
  asking: Asking,
) -> ProofOnly<Bool> fails nothing {
  claim result

  Asking { user, now, serial_id, number, .. } = asking
  if access.next_episode_at(db, id) != slots.of_first_draft(queue) { return proof_only(true) }

  var swapped = with_writing_of(db, other)
  swapped.queues.put(id, queue)
  prove every it: Text {
    posting_spec.first_slot(swapped, it) == posting_spec.first_slot(db, it)
  }

  replies = [copy db, swapped].map(
    world => (
      outcome(() => library.shelf(user, world, now)),
      outcome(() => library.serial_page(user, world, now, serial_id)),
      outcome(() => reading.episode_page(user, world, now, serial_id, number)),
    )
  )

  prove identical(replies[0].0, replies[1].0)
  prove identical(replies[0].1, replies[1].1)
  proof_only(identical(replies[0], replies[1]))
}

// That time doesn't give away which drafts are queued, or how many follow the first.
pub proof fn first_slot_hides_drafts(a: Queue, b: Queue) {
  require a.schedule == b.schedule and a.settled_at == b.settled_at
  require a.draft_ids.is_empty() == b.draft_ids.is_empty()
  claim if slots.of_first_draft(a) returns slot { slots.of_first_draft(b) == slot }
}

// ## The text, and the mutations

// A text that the user may have is no secret, so it has to be the same in both.
pub fn text_hides_secrets(db: State, other: State, asking: Asking) -> ProofOnly<Bool>
    fails nothing {
  claim result

  Asking { user, serial_id, number, .. } = asking
  may_have_text = user.role >= Role.editor.rank() or db.openings.has((user.id, serial_id, number))
  if may_have_text and db.texts.get((serial_id, number)) != other.texts.get((serial_id, number)) {
    return proof_only(true)
  }

  before = outcome(() => reading.text(user, db, serial_id, number))
  after = outcome(() => reading.text(user, with_secrets_of(db, other), serial_id, number))
  proof_only(identical(before, after))
}

// The claims on these mutations say all that they save, so none copies writing elsewhere.
pub fn confirming_hides_secrets(
  edit db: State,
  edit other: State,
  asking: Asking,
) -> ProofOnly<Bool> fails nothing {
  claim result

  Asking { user, now, seen, .. } = asking
  other = with_secrets_of(db, other)

  // A confirmation's answer goes by the preview, which is the same in both.
  preview = outcome(() => runs.preview(user, db, now, seen.value.run))
  other_preview = outcome(() => runs.preview(user, other, now, seen.value.run))
  prove identical(preview, other_preview)

  before = outcome(() => runs.confirm(user, edit db, now, seen))
  after = outcome(() => runs.confirm(user, edit other, now, seen))
  proof_only(identical(before, after))
}

pub fn sampling_hides_secrets(edit db: State, edit other: State, asking: Asking) -> ProofOnly<Bool>
    fails nothing {
  claim result

  Asking { user, now, serial_id, number, .. } = asking
  other = with_secrets_of(db, other)
  before = outcome(() => reading.open_sample(user, edit db, now, serial_id, number))
  after = outcome(() => reading.open_sample(user, edit other, now, serial_id, number))
  proof_only(identical(before, after))
}

pub fn bookmarking_hides_secrets(
  edit db: State,
  edit other: State,
  asking: Asking,
) -> ProofOnly<Bool> fails nothing {
  claim result

  Asking { user, serial_id, number, .. } = asking
  other = with_secrets_of(db, other)
  before = outcome(() => reading.set_bookmark(user, edit db, serial_id, number))
  after = outcome(() => reading.set_bookmark(user, edit other, serial_id, number))
  proof_only(identical(before, after))
}
