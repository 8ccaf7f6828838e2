// Proves that nothing a reader is sent depends on a locked episode's text, on a draft, or on more
// of a queue than when its first draft comes. Nothing calls this code. Each function makes its
// calls twice, on saved data that differs only in its writing or queues, and compares the replies
// and refusals. Add any new export that a reader can call.
import calls { Seen }
import server/backend { Now, User }
import ./access
import ./account
import ./library
import ./posting_spec
import ./reading
import ./roles { Role }
import ./runs { Plan, Run }
import ./slots
import ./state { Queue, State }
import ./wallet

// Any arguments that a reader's call might have.
pub data Asking { user: User, now: Now, serial_id: Text, number: Int, run: Run, seen: Seen<Plan> }

type Outcome<T, E> = replied(T) | refused(E)

fn outcome<T, E>(call: fn() -> T fails E) -> Outcome<T, E> {
  :replied(call() catch refusal { return :refused(refusal) })
}

fn with_writing_of(db: State, other: State) -> State {
  State { ..copy db, texts: copy other.texts, drafts: copy other.drafts }
}

pub fn queries_hide_writing(db: State, other: State, asking: Asking) -> ProofOnly<Bool>
    fails nothing {
  claim result

  Asking { user, now, serial_id, number, run, .. } = asking
  replies = [copy db, with_writing_of(db, other)].map(
    world => (
      outcome(() => account.my_name(user, world)),
      outcome(() => library.shelf(user, world, now)),
      outcome(() => library.serial_page(user, world, now, serial_id)),
      outcome(() => reading.episode_page(user, world, now, serial_id, number)),
      outcome(() => runs.preview(user, world, now, run)),
      outcome(() => wallet.for_serial(user, world, now, serial_id)),
      outcome(() => wallet.all_passes(user, world, now)),
      outcome(() => wallet.history(user, world)),
    )
  )

  proof_only(identical(replies[0], replies[1]))
}

// These three say when the next episode comes. A serial's queue is swapped for any other whose
// first draft comes at the same time.
pub fn dates_hide_queues(edit db: State, id: Str, other: Queue, asking: Asking) -> ProofOnly<Bool>
    fails nothing {
  claim result

  Asking { user, now, serial_id, number, .. } = asking
  if access.next_episode_at(db, id) != slots.of_first_draft(other) { return proof_only(true) }

  shelf = outcome(() => library.shelf(user, db, now))
  list = outcome(() => library.serial_page(user, db, now, serial_id))
  page = outcome(() => reading.episode_page(user, db, now, serial_id, number))

  db.queues.put(id, other)
  prove every it: Text {
    posting_spec.first_slot(db, it) == posting_spec.first_slot(old db, it)
  }

  other_shelf = outcome(() => library.shelf(user, db, now))
  other_list = outcome(() => library.serial_page(user, db, now, serial_id))
  other_page = outcome(() => reading.episode_page(user, db, now, serial_id, number))
  prove identical(shelf, other_shelf)
  prove identical(list, other_list)
  proof_only(identical((shelf, list, page), (other_shelf, other_list, other_page)))
}

// The other calls don't depend on the queues at all.
fn with_secrets_of(db: State, other: State) -> State {
  State { ..with_writing_of(db, other), queues: copy other.queues }
}

pub fn queries_hide_queues(db: State, other: State, asking: Asking) -> ProofOnly<Bool>
    fails nothing {
  claim result

  Asking { user, now, serial_id, run, .. } = asking
  replies = [copy db, with_secrets_of(db, other)].map(
    world => (
      outcome(() => account.my_name(user, world)),
      outcome(() => runs.preview(user, world, now, run)),
      outcome(() => wallet.for_serial(user, world, now, serial_id)),
      outcome(() => wallet.all_passes(user, world, now)),
      outcome(() => wallet.history(user, world)),
    )
  )

  proof_only(identical(replies[0], replies[1]))
}

pub fn text_hides_locked_writing(db: State, other: State, asking: Asking) -> ProofOnly<Bool>
    fails nothing {
  claim result

  Asking { user, serial_id, number, .. } = asking
  may_have_text = user.role >= Role.editor.rank() or db.openings.has((user.id, serial_id, number))
  if may_have_text and db.texts.get((serial_id, number)) != other.texts.get((serial_id, number)) {
    return proof_only(true)
  }

  before = outcome(() => reading.text(user, db, serial_id, number))
  after = outcome(() => reading.text(user, with_secrets_of(db, other), serial_id, number))
  proof_only(identical(before, after))
}

// The claims on these mutations say all that they save, so none copies writing elsewhere.
pub fn confirming_hides_writing(
  edit db: State,
  edit other: State,
  asking: Asking,
) -> ProofOnly<Bool> fails nothing {
  claim result

  Asking { user, now, seen, .. } = asking
  other = with_secrets_of(db, other)

  // A confirmation's answer goes by the preview, which is the same in both.
  preview = outcome(() => runs.preview(user, db, now, seen.value.run))
  other_preview = outcome(() => runs.preview(user, other, now, seen.value.run))
  prove identical(preview, other_preview)

  before = outcome(() => runs.confirm(user, edit db, now, seen))
  after = outcome(() => runs.confirm(user, edit other, now, seen))
  proof_only(identical(before, after))
}

pub fn sampling_hides_writing(edit db: State, edit other: State, asking: Asking) -> ProofOnly<Bool>
    fails nothing {
  claim result

  Asking { user, now, serial_id, number, .. } = asking
  other = with_secrets_of(db, other)
  before = outcome(() => reading.open_sample(user, edit db, now, serial_id, number))
  after = outcome(() => reading.open_sample(user, edit other, now, serial_id, number))
  proof_only(identical(before, after))
}

pub fn bookmarking_hides_writing(
  edit db: State,
  edit other: State,
  asking: Asking,
) -> ProofOnly<Bool> fails nothing {
  claim result

  Asking { user, serial_id, number, .. } = asking
  other = with_secrets_of(db, other)
  before = outcome(() => reading.set_bookmark(user, edit db, serial_id, number))
  after = outcome(() => reading.set_bookmark(user, edit other, serial_id, number))
  proof_only(identical(before, after))
}
