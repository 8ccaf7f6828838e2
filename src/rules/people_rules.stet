// The rules about what's saved of a person.
import server/saved_state { Tx }
import ../roles { Role }
import ../state { State }

pub fn only_editors_name_others(before: State, after: State, edit tx: Tx) {
  holds = tx.role >= Role.editor.rank()
    or after.names.all_changes(before.names, (member_id, _, _) => member_id == tx.user_id)

  kept = tx.keeps_rule("only an editor can set someone else's name", holds)
  proved require kept
}

pub fn bookmarks_are_ones_own(before: State, after: State, edit tx: Tx) {
  holds = after.bookmarks.all_changes(before.bookmarks, (key, _, _) => key.0 == tx.user_id)

  kept = tx.keeps_rule("nobody moves someone else's bookmark", holds)
  proved require kept
}
