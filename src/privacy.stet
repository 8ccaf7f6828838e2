// Proves that nothing a reader is sent depends on a locked episode's text, or on a draft. Nothing
// calls this code. Each function makes its calls twice, on saved data that differs only in its
// writing, and compares the replies and refusals. Add any new export that a reader can call.
import calls { Seen }
import server/backend { Now, User }
import ./account
import ./library
import ./reading
import ./roles { Role }
import ./runs { Plan, Run }
import ./state { State }
import ./wallet

// Any arguments that a reader's call might have.
pub data Asking { user: User, now: Now, serial_id: Text, number: Int, run: Run, seen: Seen<Plan> }

type Outcome<T, E> = replied(T) | refused(E)

fn outcome<T, E>(call: fn() -> T fails E) -> Outcome<T, E> {
  :replied(call() catch refusal { return :refused(refusal) })
}

fn with_writing_of(db: State, other: State) -> State {
  State { ..copy db, texts: copy other.texts, drafts: copy other.drafts }
}

pub fn queries_hide_writing(db: State, other: State, asking: Asking) -> ProofOnly<Bool>
    fails nothing {
  claim result

  Asking { user, now, serial_id, number, run, .. } = asking
  replies = [copy db, with_writing_of(db, other)].map(
    world => (
      outcome(() => account.my_name(user, world)),
      outcome(() => library.shelf(user, world, now)),
      outcome(() => library.serial_page(user, world, now, serial_id)),
      outcome(() => reading.episode_page(user, world, now, serial_id, number)),
      outcome(() => runs.preview(user, world, now, run)),
      outcome(() => wallet.for_serial(user, world, now, serial_id)),
      outcome(() => wallet.all_passes(user, world, now)),
      outcome(() => wallet.history(user, world)),
    )
  )

  proof_only(identical(replies[0], replies[1]))
}

pub fn text_hides_locked_writing(db: State, other: State, asking: Asking) -> ProofOnly<Bool>
    fails nothing {
  claim result

  Asking { user, serial_id, number, .. } = asking
  may_read = user.role >= Role.editor.rank() or db.openings.has((user.id, serial_id, number))
  if may_read and db.texts.get((serial_id, number)) != other.texts.get((serial_id, number)) {
    return proof_only(true)
  }

  before = outcome(() => reading.text(user, db, serial_id, number))
  after = outcome(() => reading.text(user, with_writing_of(db, other), serial_id, number))
  proof_only(identical(before, after))
}

// The claims on these two mutations say all that they save, so neither copies writing elsewhere.
pub fn confirming_hides_writing(
  edit db: State,
  edit other: State,
  asking: Asking,
) -> ProofOnly<Bool> fails nothing {
  claim result

  Asking { user, now, seen, .. } = asking
  other = with_writing_of(db, other)

  // A confirmation's answer goes by the preview, which is the same in both.
  preview = outcome(() => runs.preview(user, db, now, seen.value.run))
  other_preview = outcome(() => runs.preview(user, other, now, seen.value.run))
  prove identical(preview, other_preview)

  before = outcome(() => runs.confirm(user, edit db, now, seen))
  after = outcome(() => runs.confirm(user, edit other, now, seen))
  proof_only(identical(before, after))
}

pub fn bookmarking_hides_writing(
  edit db: State,
  edit other: State,
  asking: Asking,
) -> ProofOnly<Bool> fails nothing {
  claim result

  Asking { user, serial_id, number, .. } = asking
  other = with_writing_of(db, other)
  before = outcome(() => reading.set_bookmark(user, edit db, serial_id, number))
  after = outcome(() => reading.set_bookmark(user, edit other, serial_id, number))
  proof_only(identical(before, after))
}
