// What `State.rules` asks of any change to a serial or a gift.
import ./posting_rules
import ./state { Gift, State }

// Its waiting periods are counted from when it was created.
pub fn keeps_serials(before: State, after: State) -> Bool {
  after.serials.all_changes(before.serials, (_, old_serial, new_serial) => {
    created = old_serial else return true
    new_serial?.created_at == created.created_at
  })
}

pub fn keeps_posted_episodes(before: State, after: State) -> Bool {
  after.texts.all_changes(before.texts, (_, _, text) => text is not none)
    and after.episodes.all_changes(before.episodes, (_, old_episode, new_episode) => {
      posted = old_episode else return true
      new_episode?.free_from == posted.free_from
    })
}

// `posting_rules.posts_at_each_slot` has the dates of those that aren't posted by hand.
pub fn dates_new_episodes(before: State, after: State, now: Moment) -> Bool {
  after.episodes.all_changes(before.episodes, (key, old_episode, new_episode) => {
    if old_episode is not none { return true }

    // If the next episode is dated in the past, it has to be for a slot, and then so is this one.
    // So the slots are only worked out for the last, however many are being made up.
    next = (copy key.0, key.1 + 1)
    if not before.episodes.has(next)
        and after.episodes.get(next) is some(it)
        and it.posted_at < now {
      return true
    }

    if posting_rules.is_for_a_slot(before, after, key) { return true }
    serial = after.serials.get(key.0) else return false
    new_episode?.posted_at == now and new_episode?.free_from == now + 24h * serial.details.new_days
  })
}

// Other rules see that no serial, text or gift is removed, so these two only look at one table.
pub fn episodes_are_whole(before: State, after: State) -> Bool {
  after.episodes.all_changes(before.episodes, (key, old_episode, _) => {
    old_episode is not none or (after.serials.has(key.0) and after.texts.has(key))
  })
}

pub fn shares_have_gifts(before: State, after: State) -> Bool {
  after.shares.all_changes(before.shares, (key, old_share, _) => {
    old_share is not none or after.gifts.has(key.1)
  })
}

pub fn leaves_gifts_alone(before: State, after: State) -> Bool {
  after.gifts.all_changes(before.gifts, (_, _, _) => false)
    and after.shares.all_changes(before.shares, (_, old_share, _) => old_share is not none)
}

pub fn keeps_gift_terms(before: State, after: State) -> Bool {
  after.shares.all_changes(before.shares, (_, _, share) => share is not none)
    and after.gifts.all_changes(before.gifts, (_, old_gift, new_gift) => {
      given = old_gift else return true
      new_gift == Gift { ..given, is_taken_back: true }
    })
}
