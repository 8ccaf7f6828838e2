// The rules about gifts and their passes. They share no code with the mutation that spends one.
import server/saved_state { Checks, Tx }
import ../roles { Role }
import ../state { Gift, State }

pub fn only_editors_give_or_take_back(before: State, after: State, edit tx: Tx) {
  holds = tx.role >= Role.editor.rank() or leaves_gifts_alone(before, after)

  kept = tx.keeps_rule("only an editor can give or take back passes", holds)
  proved require kept
}

fn leaves_gifts_alone(before: State, after: State) -> Bool {
  after.gifts.all_changes(before.gifts, (_, _, _) => false)
    and after.shares.all_changes(before.shares, (_, old_share, _) => old_share is not none)
}

pub fn gifts_keep_their_terms(before: State, after: State, edit tx: Tx) {
  holds = after.shares.all_changes(before.shares, (_, _, share) => share is not none)
    and after.gifts.all_changes(before.gifts, (_, old_gift, new_gift) => {
      given = old_gift else return true
      new_gift == Gift { ..given, is_taken_back: true }
    })

  kept = tx.keeps_rule("a gift can be taken back, but not changed", holds)
  proved require kept
}

// `each_spent_pass_opens_one_episode` sees that the pass is the reader's own.
pub fn only_good_passes_are_spent(before: State, after: State, edit tx: Tx) {
  holds = after.openings.all_changes(before.openings, (key, _, opening) => {
    some(:gift(id)) = opening?.paid_with else return true
    is_good_gift(before, id, key.1, tx.now)
  })

  kept = tx.keeps_rule("a gift pass is only spent while it's good, and on its own serial", holds)
  proved require kept
}

fn is_good_gift(db: State, gift_id: Str, serial_id: Str, now: Moment) -> Bool {
  gift = db.gifts.get(gift_id) else return false
  now < gift.expires_at
    and not gift.is_taken_back
    and (gift.serial_id is none or gift.serial_id == serial_id)
}

pub fn each_spent_pass_opens_one_episode(before: State, after: State, edit checks: Checks) {
  holds = after.openings.totals_match(
    before.openings,
    key: opening => (
      copy opening.reader_id,
      if opening.paid_with is :gift(id) { copy id } else { Text("") },
    ),
    amount: opening => if opening.paid_with is :gift(_) { 1 } else { 0 },
    totals: after.shares,
    totals_before: before.shares,
    total: share => share.spent,
  )

  kept = checks.keeps_rule("each gift pass that's spent opens one episode", holds)
  proved require kept
}

pub fn none_is_spent_twice(before: State, after: State, edit checks: Checks) {
  holds = after.shares.all_changes(before.shares, (key, _, share) => {
    (share?.spent else 0) <= (after.gifts.get(key.1)?.passes_each else 0)
  })

  kept = checks.keeps_rule("no gift pass is spent twice", holds)
  proved require kept
}

// `gifts_keep_their_terms` sees that no gift is removed, so this only looks at new shares.
pub fn shares_have_gifts(before: State, after: State, edit checks: Checks) {
  holds = after.shares.all_changes(before.shares, (key, old_share, _) => {
    old_share is not none or after.gifts.has(key.1)
  })

  kept = checks.keeps_rule("a reader's share is of a gift that exists", holds)
  proved require kept
}
