# Notes

## Open questions
- Should an address that's exactly someone's, but can't be picked, still list the longer addresses that begin with it? With Ann already picked or disabled, ann@example.com would list only Annie's ann@example.com.au, and Enter would pick her. So for now it lists nobody.

## Rules that always hold
Who may see and do what:
- A visitor can only join, sign in or reset a password.
- A reader sees every serial and its list of episodes, and only their own passes, open episodes and bookmarks.
- Only an editor can create or change a serial, write or post an episode, or give or take back gift passes. Editors read everything without passes.
- Only an editor can see or change a schedule or a queue.
- Only an editor changes a sample.
- A sample gives away nothing of a draft, and nothing to a visitor.
- An admin is an editor who also gives out roles.
- Signing out never erases unsaved writing unless the editor has agreed.

Passes and episodes:
- A reader never sees the text of a locked episode, or anything of a draft.
- A run opens whole or not at all, and episodes that are already open cost nothing.
- A run takes the soonest-expiring passes that can cover it, and is never refused for want of passes if the reader's can cover it.
- Confirming spends exactly the passes that the preview showed, or nothing.
- No pass is ever spent on an episode while it's in the sample.
- Typing a reader's whole address for a gift never picks someone else.
- No pass is spent twice, and each one that's spent opens exactly one episode.
- Nobody spends a pass that's someone else's, has expired, was taken back or is for another serial.
- A reader gets one free pass for a serial in each waiting period, and it never opens a new episode.
- A serial is never removed, and the date that its periods count from never moves.
- An episode that's been opened, with a pass or as a sample, stays open for good. A reader is only sent the text of one that's saved as open for them.
- A posted episode is never removed, and the date when it accepts a free pass never moves.

Schedules and queues:
- Each slot posts exactly the draft that was first in the queue at that moment, if any, as it was last saved. It's never early and never twice, through crashes and races.
- Such an episode is dated at its slot, and is new from then for as many days as its serial said then, even if the server was down and posts it late.
- What an editor does only affects slots that come afterwards. A slot with an empty queue is never made up.
- Nothing is posted that an editor didn't post or queue.
- Episode numbers have no gaps.
- A queue has only its own serial's drafts, each once at most.
- Until a queued draft is posted, a reader learns nothing of it but when the next episode comes, when that would accept a free pass, and whether it would be in the sample.

## Other rules
Settled by the owner:
- Free passes don't pile up. Each expires when the next one arrives, and that expiry is what it's compared with gift passes by.
- Waiting periods run back to back from when the serial was created. So a newcomer has a pass at once, and a reader can spend two of them seconds apart, at the end of one period and the start of the next.
- A wait that has begun is kept when the period is shortened, since a gift can make up for it.
- One person may have several accounts, each with its own free passes.
- An account has no quota but Stet's, of 100,000 saves a day.
- Reading times assume spaces between words.
- An episode is "older" by its age. The editor says for how many days a serial's episodes are new, and only a gift pass opens one until then.
- A gift pass ends when its last day is finally over in the time zone of the editor who gave it, even if the clocks change that night. Its expiry is that day's last millisecond, which readers see in their own zone, and it never moves.
- A request that arrives at the very moment of a slot comes after it.
- Moving a schedule's time to later on a day whose slot has passed gives that day a second slot.
- Editors see slots in their own time zone, as readers do.
- Changing, moving, taking out or deleting a draft whose slot has come is refused, and what was typed stays on the screen to copy.
- A change to a time zone's rules needs a new build in time, as README.md says.
- Lowering a sample leaves a reader the episodes that they've been to, and locks the rest at once.
- A serial is under "You're reading" once the reader has opened an episode, with a pass or as a sample.
- A count such as "2 of 5 open" includes the whole posted sample, in the list and on the card.
- Editors' counts say "with a pass", and leave sampling out.

Samples:
- A serial's sample is how many of its first episodes need no pass, even while they're new. It's from 0 to 10, begins at 0, and may be more than has been posted. A change to it takes effect at once, and gives back no pass.
- A reader opens a sample episode by going to it. If that can't be saved, they get none of its text, are told so and can try again, and what they've already opened still reads. Listing, pointing at or previewing an episode opens nothing, and nor does an editor's visit.
- Sampling starts no wait, and isn't among a reader's spent passes.
- The episode list marks each episode in the sample "Sample", for editors too, and even if a pass was once spent on it. If the next scheduled episode would be in the sample, the list says so in place of its free-pass date.
- A run skips sample episodes without opening them, and its preview says how many.
- The library card says how many posted episodes can be sampled. A serial's free pass is on the Passes screen once the serial is under "You're reading".

Schedules and queues:
- A schedule is one or more weekdays, a time of day and a named time zone, which begins as that of the editor's device. Its "not before" date is in that zone, and can itself have a slot.
- Slots keep their local time when the clocks change. A skipped time falls as the clocks jump, and a repeated one counts the first time only.
- A draft is posted within five seconds of its slot, even if nobody is signed in, or its editor has been demoted or disabled.
- A draft joins the end of the queue. Queuing it again, or taking out one that isn't queued, changes nothing. Without a schedule, the queue waits.
- A queued draft can be edited, deleted or posted by hand, which gives it the next number at once and uses no slot.
- A move is refused if the draft, or the one that it's put in front of, has left the queue.
- While there's a schedule and a queued draft, the episode list, the library card and the end of the latest episode say when the next comes. A serial with no episodes calls it the first, and never shows a count of those that are open.

The rest:
- Among passes that expire at the same moment, the free pass goes first, then gifts for this serial, and then gifts for any serial. Gifts that still tie go in the order that they were given.
- A free pass goes on the first older episode in the run that's locked.
- A gift is 1 to 100 passes for each reader, for one serial or for any. A gift to every reader leaves out those who are disabled, are only invited or join later.
- In a gift's Readers field, text that has something before an @ finds only the addresses that begin with it, ignoring capitals and surrounding spaces, with an exact match first. Other text is looked for anywhere in names and addresses.
- Enter picks the first reader who is listed. So nobody is listed for the whole address of someone who is already picked or can't be given passes, even if a longer address begins with it.
- A gift is refused while a name is typed in its Readers field but not picked.
- Taking a gift back ends its unspent passes for everyone who got it, and can't be undone.
- Changing the waiting period redraws the periods, so an unspent free pass's expiry may move. A reader who is waiting still gets their next pass when they were told. The new periods count from the expiry of the last free pass that the reader spent, or from the serial's creation if they've spent none.
- Changing how long episodes are new only affects those that are posted afterwards.
- An episode is written as a draft, of up to 100,000 characters, and gets the next number when it's posted. Its title and text can be corrected later.
- What an editor has typed in an episode or a serial's details stays on their device until they save it, discard it or sign out, within the limits below. Cancel asks first.
- Signing out, from the menu or after setting a password, asks first just when the device has such writing, and says where each piece is. That holds for an editor who has since been demoted too. Agreeing erases it, and declining keeps them signed in.
- A long word wraps wherever it's shown, so no screen is wider than a phone. Only a cover, a select, the name in the menu and the three lines of blurb on a library card cut theirs short.
- A locked episode shows its title, its dates and its reading time, at 230 words a minute.
- A reader's bookmark is the open episode that they last went to. If it can't be saved, they read on and aren't told, even after a reload.

Limits:
- Going back to a tab that already shows an episode doesn't move the bookmark, which stays at the one that was gone to last, in any tab.
- Every text is set from left to right, so an episode in Arabic or Hebrew has its large first letter and its last full stops at the wrong ends of their lines.
- Searching spent passes finds an episode by its title, and not by its number.
- Once an editor's session has ended, a reload or someone else's signing in may erase their unsaved writing, with no question.
- If a device has no room to store writing, its tab says so, and only that tab knows to ask before signing out.
- A draft is posted as it was last saved, with no mention of an unsaved rewrite. That stays on the device at the draft's old edit address, which no link leads to.
- Someone whose invitation has expired can't join by themselves, and has to be invited again.
- A gift for more than three readers shows only how many got it, so editors can't see or search for who did.
- Times are shown without their seconds. So a free pass can arrive, or an episode accept one, up to a minute after the time that's shown, and until then a preview takes a gift pass.
- A run of over some 8,000 episodes, or fewer if their titles are long and aren't ASCII, previews as ready but is refused as too large a request. It has to be opened in parts.
