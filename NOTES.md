# Notes
There's no open question about the spec. Each subject has the rules that must always hold, and then the other rules and the known limits that SPEC.md and README.md don't give.

## People
Always:
- A visitor can only join, sign in or reset a password.
- A reader sees every serial and its list of episodes, and only their own passes, opened episodes and bookmarks.
- Only an editor can create or change a serial or its sample, write or post an episode, see or change a schedule or a queue, or give or take back gift passes. Editors read everything without passes.
- An admin is an editor who also gives out roles.

Other rules:
- One person may have several accounts, each with its own free passes.
- An account has no quota but Stet's, of 100,000 saves a day.

Limits:
- Someone whose invitation has expired can't join by themselves or get a link to set a password, and the site gives them no way to reach an editor. They have to be invited again.

## Serials and episodes
Always:
- A serial or a posted episode is never removed. The date that a serial's waiting periods count from never moves, nor the date when an episode accepts a free pass.
- Nothing is posted that an editor didn't post or queue, and episode numbers have no gaps.

Other rules:
- An episode is written as a draft, of up to 100,000 characters, and gets the next number when it's posted. Its title and text can be corrected later.
- An episode is new for as many days as its serial said when it was posted, and is "older" from then on.

## Reading
Always:
- A reader is only sent the text of an episode that they've opened. So they never see a locked episode's text, or anything of a draft.
- An episode that a reader has opened, with a pass or as a sample, stays open for good.

Other rules:
- A locked episode shows its title, its dates and its reading time. That goes by 230 words a minute, and assumes spaces between words.
- A serial is under "You're reading", and has its free pass on the Passes screen, once the reader has opened an episode.
- A reader's bookmark is the opened episode that they last went to. If it can't be saved, they read on and aren't told, even after a reload.
- A long word wraps wherever it's shown, so no screen is wider than a phone. Only a cover, a select, the name in the menu and the three lines of blurb on a library card cut theirs short.

Limits:
- Going back to a tab that already shows an episode doesn't move the bookmark, which stays at the one that was gone to last, in any tab.
- Every text is set from left to right, so an episode in Arabic or Hebrew has its large first letter and its last full stops at the wrong ends of their lines.

## Runs and spending
Always:
- A run opens whole or not at all, and episodes that are already open cost nothing.
- A run takes the soonest-expiring passes that can cover it, and is never refused for want of passes if the reader's can cover it.
- Confirming spends exactly the passes that the preview showed, or nothing.
- No pass is spent twice, and each one that's spent opens exactly one episode.
- Nobody spends a pass that's someone else's, has expired, was taken back or is for another serial.

Other rules:
- Among passes that expire at the same moment, the free pass goes first, then gifts for this serial, and then gifts for any serial. Gifts that still tie go in the order that they were given.
- A free pass goes on the first older episode in the run that's locked.

Limits:
- A run of over some 8,000 episodes, or fewer if their titles are long and aren't ASCII, previews as ready but is refused as too large a request. It has to be opened in parts, which the refusal doesn't say.
- Searching spent passes finds an episode by its title, and not by its number.

## Free passes
Always:
- A reader gets one free pass for a serial in each waiting period, and it never opens a new episode.

Other rules:
- Free passes don't pile up. Each expires when the next one arrives, and that expiry is what it's compared with gift passes by.
- Waiting periods run back to back from when the serial was created. So a newcomer has a pass at once, and a reader can spend two of them seconds apart, at the end of one period and the start of the next.
- Changing the waiting period redraws the periods, so an unspent free pass's expiry may move. The new periods count from the expiry of the last free pass that the reader spent, or from the serial's creation if they've spent none. So a reader who is waiting gets their next pass when they were told, even if the period is shortened. A gift can make up for that.

Limits:
- Times are shown without their seconds. So a free pass can arrive, or an episode accept one, up to a minute after the time that's shown, and until then a preview takes a gift pass.

## Gifts
Always:
- Typing someone's whole address for a gift never picks someone else.

Other rules:
- A gift is 1 to 100 passes for each reader, for one serial or for any. A gift to every reader leaves out those who are disabled, are only invited or join later.
- A gift pass ends when its last day is finally over in the time zone of the editor who gave it, even if the clocks change that night. Its expiry is that day's last millisecond, which readers see in their own zone, and it never moves.
- Taking a gift back ends its unspent passes for everyone who got it, and can't be undone.
- In a gift's Readers field, text that has something before an @ finds only the addresses that begin with it, ignoring capitals and surrounding spaces, with an exact match first. Other text is looked for anywhere in names and addresses.
- Enter picks the first reader who is listed. So nobody is listed for the whole address of someone who is already picked or can't be given passes, even if a longer address begins with it.
- A gift is refused while a name is typed in its Readers field but not picked.

Limits:
- A gift for more than three readers shows only how many got it. So editors can't see or search for who did, or tell it from a gift to every reader.

## Samples
Always:
- No pass is ever spent on an episode while it's in the sample.
- A sample gives away nothing of a draft, and nothing to a visitor.

Other rules:
- A serial's sample is how many of its first episodes need no pass, even while they're new. It's from 0 to 10, begins at 0, and may be more than has been posted.
- A change to a sample takes effect at once, and gives back no pass. Lowering it leaves a reader the episodes that they've opened, and locks the rest.
- A reader opens a sample episode by going to it. If that can't be saved, they get none of its text, are told so and can try again, and what they've already opened still reads. Listing, pointing at or previewing an episode opens nothing, and nor does an editor's visit.
- Sampling starts no wait, and isn't among a reader's spent passes or in the editors' counts, which say "with a pass".
- A run skips sample episodes without opening them, and its preview says how many.
- The episode list marks each episode in the sample "Sample", for editors too, and even if a pass was once spent on it. If the next scheduled episode would be in the sample, the list says so in place of its free-pass date.
- The library card says how many posted episodes can be sampled. A count such as "2 of 5 open" includes all of those, in the list and on the card.

## Schedules and queues
Always:
- Each slot posts exactly the draft that was first in the queue at that moment, if any, as it was last saved. It's never early and never twice, through crashes and races.
- Such an episode is dated at its slot, and is new from then for as many days as its serial said then, even if the server was down and posts it late.
- What an editor does only affects slots that come afterwards. A slot with an empty queue is never made up.
- A queue has only its own serial's drafts, each once at most.
- Until a queued draft is posted, a reader learns nothing of it but when the next episode comes, when that would accept a free pass, and whether it would be in the sample.

Other rules:
- A schedule is one or more weekdays, a time of day and a named time zone, which begins as that of the editor's device. Its "not before" date is in that zone, and can itself have a slot. Editors see slots in their own time zone, as readers do.
- Slots keep their local time when the clocks change. A skipped time falls as the clocks jump, and a repeated one counts the first time only.
- Moving a schedule's time to later on a day whose slot has passed gives that day a second slot.
- A draft is posted within five seconds of its slot, even if nobody is signed in, or its editor has been demoted or disabled.
- A draft joins the end of the queue. Queuing it again, or taking out one that isn't queued, changes nothing. Without a schedule, the queue waits.
- A queued draft can be edited, deleted or posted by hand, which gives it the next number at once and uses no slot.
- Changing, moving, taking out or deleting a draft whose slot has come is refused, and what was typed stays on the screen to copy. A request that arrives at the very moment of a slot comes after it.
- A move is refused if the draft, or the one that it's put in front of, has left the queue.
- While there's a schedule and a queued draft, the episode list, the library card and the end of the latest episode say when the next comes. A serial with no episodes calls it the first, and never shows a count of those that are open.

## Unsaved writing
Always:
- Signing out never erases unsaved writing unless the editor has agreed.

Other rules:
- What an editor has typed in an episode or a serial's details stays on their device until they save it, discard it or sign out. Cancel asks first.
- Signing out, from the menu or after setting a password, asks first just when the device has such writing, and says where each piece is. That holds for an editor who has since been demoted too. Agreeing erases it, and declining keeps them signed in.

Limits:
- Once an editor's session has ended, a reload or someone else's signing in may erase their unsaved writing, with no question.
- If a device has no room to store writing, its tab says so, and only that tab knows to ask before signing out.
- A draft is posted as it was last saved, with no mention of an unsaved rewrite. That stays on the device at the draft's old edit address, which no link leads to.
