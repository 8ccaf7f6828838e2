# Reviews

## 2027-01-08, at d39052b
Two small bugs. I found no way to read a locked text or a draft, to spend a pass twice, or to open part of a run.

### Bugs
1. **A gift ends an hour early or late if the editor's clocks change at the end of its last day.**
   - Input: on 2027-03-30, an editor whose device is in America/Santiago gives passes with "Last day to use them" 2027-04-03. That night the clocks go back from midnight to 23:00. A reader there goes to a new episode at 03:10 UTC on April 4, which is 23:10 on April 3 for them.
   - Right answer: the passes are good until 04:00 UTC. NOTES.md says that a gift pass "ends at the end of its expiry date, in the time zone of the editor who gave it".
   - What it did: the gift ended at 02:59:59.999 UTC. The reader was told "This takes 1 gift pass, and you have none", and the editor's list said "Expired" beside "Apr 3, 2027, 11:59 PM", a time that was still to come.
   - It's also an hour early in Africa/Cairo for 2027-10-28, and in Asia/Beirut for 2027-10-30. In America/Nuuk, a gift for 2027-03-27 lasts an hour too long, until "Mar 28, 2027, 12:59 AM". New York's change on 2027-03-14 is right.
2. **Going back to an episode in another tab leaves the bookmark behind.**
   - Input: a reader has episode 4 on the screen. They look something up in episode 1 in a second tab, close that, and read episode 4 for ten more minutes. Then they go to the serial's page.
   - Right answer: "Continue from episode 4". NOTES.md says that a bookmark "is the open episode that they last looked at", and no save failed here.
   - What it did: "Continue from episode 1".

### For the owner to decide
README.md or NOTES.md names each of these gaps. I tried them, and each could hurt a user.
- **Should signing out ask before it erases an editor's unsaved episode?** I typed one and chose "Sign out". Nothing asked, though Cancel does, and the text was gone at the next sign-in. It was also gone after I left the tab until its session ended, and reloaded. Either can lose a whole episode.
- **Should a reader keep a sample episode whose bookmark wasn't saved?** With the disk full for two minutes, Ann read episodes 1 and 2 and was told of no fault. The disk recovered, and a minute later the sample was lowered. Both locked, including the one on her screen. The same happens with no fault if the sample is lowered while her bookmark is on its way. She then needs a pass for what she'd begun, though the editor's form says that she keeps it.
- **Is "the request is too large" enough for a huge run?** A run of 9,000 episodes with 80-character titles previews as ready, and confirming it gets that refusal, which doesn't say to shorten it. One of 8,000 opens in 0.15 s. Few serials will get there.

### What else I tried, with nothing wrong
- **The built server:** data from the build before samples; a visitor, and readers, at the addresses of locked episodes, corrections and drafts; another reader's preview; 16 confirmations at once; backward and 64-bit runs; bad samples; a kill just before a slot; and texts of 50,000 paragraphs, of 100,000 emoji, and with script tags. With 9,000 episodes, the list, library, preview and history each took under 0.1 s.
- **A reader's page:** a sample or a waiting period that changes under a preview or a late confirmation; Back after a sample changes; going offline; odd episode numbers; and a phone's screen.
- **An editor's page:** two editors on one serial, schedule or correction; restored writing after another's change; a slot that comes while posting, deleting or rewriting; double clicks in the queue; lost replies to a new draft and a gift; a text over the limit; gifts until 9999-12-31; old names of time zones; and inviting a member or a pending admin again.

I didn't try a change to a time zone's rules, which takes a build with other rules and which the owner has settled.
