// The rules about serials.
import server/saved_state { Tx }
import ../roles { Role }
import ../state { State }
import ./queue_rules

// A serial's drafts, episodes, schedule and queue count as part of it.
pub fn only_editors_change_serials(before: State, after: State, edit tx: Tx) {
  holds = tx.role >= Role.editor.rank() or queue_rules.only_follows_schedules(before, after)

  kept = tx.keeps_rule("only an editor can change a serial", holds)
  proved require kept
}

// A serial's waiting periods are counted from when it was created.
pub fn serials_stay(before: State, after: State, edit tx: Tx) {
  holds = after.serials.all_changes(before.serials, (_, old_serial, new_serial) => {
    created = old_serial else return true
    new_serial?.created_at == created.created_at
  })

  kept = tx.keeps_rule("a serial stays, and so does its date", holds)
  proved require kept
}
