# Reviews

## 2027-01-08, at d39052b
Two small bugs. I found no way to read a locked text or a draft, to spend a pass twice, or to open part of a run.

### Bugs
1. **A gift ends an hour early or late if the editor's clocks change at the end of its last day.**
   - Input: on 2027-03-30, an editor whose device is in America/Santiago gives passes with "Last day to use them" 2027-04-03. That night the clocks go back from midnight to 23:00. A reader there goes to a new episode at 03:10 UTC on April 4, which is 23:10 on April 3 for them.
   - Right answer: the passes are good until 04:00 UTC. NOTES.md says that a gift pass "ends at the end of its expiry date, in the time zone of the editor who gave it".
   - What it did: the gift ended at 02:59:59.999 UTC. The reader was told "This takes 1 gift pass, and you have none", and the editor's list said "Expired" beside "Apr 3, 2027, 11:59 PM", a time that was still to come.
   - It's also an hour early in Africa/Cairo for 2027-10-28, and in Asia/Beirut for 2027-10-30. In America/Nuuk, a gift for 2027-03-27 lasts an hour too long, until "Mar 28, 2027, 12:59 AM". New York's change on 2027-03-14 is right.
2. **Going back to an episode in another tab leaves the bookmark behind.**
   - Input: a reader has episode 4 on the screen. They look something up in episode 1 in a second tab, close that, and read episode 4 for ten more minutes. Then they go to the serial's page.
   - Right answer: "Continue from episode 4". NOTES.md says that a bookmark "is the open episode that they last looked at", and no save failed here.
   - What it did: "Continue from episode 1".

### For the owner to decide
README.md or NOTES.md names each of these gaps. I tried them, and each could hurt a user.
- **Should signing out ask before it erases an editor's unsaved episode?** I typed one and chose "Sign out". Nothing asked, though Cancel does, and the text was gone at the next sign-in. It was also gone after I left the tab until its session ended, and reloaded. Either can lose a whole episode.
- **Should a reader keep a sample episode whose bookmark wasn't saved?** With the disk full for two minutes, Ann read episodes 1 and 2 and was told of no fault. The disk recovered, and a minute later the sample was lowered. Both locked, including the one on her screen. The same happens with no fault if the sample is lowered while her bookmark is on its way. She then needs a pass for what she'd begun, though the editor's form says that she keeps it.
- **Is "the request is too large" enough for a huge run?** A run of 9,000 episodes with 80-character titles previews as ready, and confirming it gets that refusal, which doesn't say to shorten it. One of 8,000 opens in 0.15 s. Few serials will get there.

### What else I tried, with nothing wrong
- **The built server:** data from the build before samples; a visitor, and readers, at the addresses of locked episodes, corrections and drafts; another reader's preview; 16 confirmations at once; backward and 64-bit runs; bad samples; a kill just before a slot; and texts of 50,000 paragraphs, of 100,000 emoji, and with script tags. With 9,000 episodes, the list, library, preview and history each took under 0.1 s.
- **A reader's page:** a sample or a waiting period that changes under a preview or a late confirmation; Back after a sample changes; going offline; odd episode numbers; and a phone's screen.
- **An editor's page:** two editors on one serial, schedule or correction; restored writing after another's change; a slot that comes while posting, deleting or rewriting; double clicks in the queue; lost replies to a new draft and a gift; a text over the limit; gifts until 9999-12-31; old names of time zones; and inviting a member or a pending admin again.

I didn't try a change to a time zone's rules, which takes a build with other rules and which the owner has settled.

## 2027-01-08, at 4562a59
A second look at the same code, where the review above didn't go, mostly with the built server in Chromium. Four small bugs, all in the page. I too found no way to read a locked text or a draft, or to spend a pass twice. The two bugs above are still to fix.

### Bugs
1. **Typing a reader's whole address can pick someone else for a gift.**
   - Input: Joann (joann@example.com) joins, and then Ann (ann@example.com). In "New gift", an editor types `ann@example.com` in Readers, presses Enter, and gives 12 passes.
   - Right answer: Ann is picked. The field says "Find readers by name or email", and that address is hers alone.
   - What it did: it listed Joann first, picked her, and gave her the 12 passes. Her name is shown before "Give", but nothing says that it isn't the address that was typed. An earlier reader who calls himself "Mal ann@example.com" is picked in Ann's place too.
2. **A link in a blurb pushes a phone's menu and preview off the screen.**
   - Input: a blurb of `More at https://www.example.com/creators/inesdelacruz/serials/tides_of_the_north`. A reader whose screen is 390 by 800 goes to the serial, ticks an episode and presses "Preview passes".
   - Right answer: the page and the preview fit the screen, as they do without the link. The spec has readers see which passes a run takes before they confirm.
   - What it did: the page was 613 pixels wide, and the Library and Passes bar was below the screen. The preview opened with its left side cut off, so "Spend 1 pass" showed, but not which pass it would take. An unbroken 80-letter title with a 60-letter author widens the library and the reading screen too.
3. **An episode in Arabic or Hebrew is set from left to right, which breaks its first word.**
   - Input: an episode that begins `قال الرجل إن البحر رحل بلا كلمة`, and has a paragraph `ثم عاد.`
   - Right answer: it reads as it was written. Such a text is accepted, and nothing limits a serial's language.
   - What it did: the large first letter, ق, stood at the left, which is the end of the line, and the rest of its word at the right. Each paragraph's last full stop came before the first word of its line.
4. **Searching spent passes doesn't find an episode by its number.**
   - Input: a reader has spent a pass on episode 4, whose title has no digit. On the Passes screen they search for `4`, or for the whole of what its row says, which is "4. " and the title.
   - Right answer: that row, since it shows those words.
   - What it did: "No results", as if they'd never paid for it. The title alone finds it.

### For the owner to decide
- **Should an editor be reminded of an unsaved rewrite, and be able to find it once the draft is posted?** I rewrote a draft and pressed "Library" without saving. The draft's preview and "Post episode 1?" said nothing of that, and the old text was posted. So it was when a slot posted it. The rewrite stays on the device, as NOTES.md says, but only at the draft's old edit address, which no link leads to any more.
- **Should someone whose invitation has expired be able to join?** README.md says that anyone can. Twenty days after Cy was invited as a reader, he entered his mailed code and was told to ask to be invited again. "Send a link" mails him nothing, and the site gives him no way to reach an editor.
- **Should editors see who got a gift for more than three chosen readers?** Its row says only "4 readers", and a search for one of their names doesn't find it. So a slip like bug 1 can't be traced, and a gift can't be told from one for every reader.
- **Should the time when an episode accepts a free pass be rounded up?** NOTES.md names this gap. At 12:00:10, an episode said "It accepts a free pass from Mar 8, 2027, 12:00 PM", and its button spent a gift pass, as the preview showed. Forty seconds later the free pass would have done.

### What else I tried, with nothing wrong
- **Accounts:** joining with a taken address in capitals, a wrong code or a short password; withdrawing an accepted invitation; two admins demoting each other at once, 100 times; and restarts with ADMIN_EMAIL naming a disabled admin, a reader or someone new.
- **Access:** an editor who is demoted or disabled while reading or writing; a reader signing in over that editor's screen; Back after signing out; a form posted from another site; and the HTML that the server draws for a visitor and a reader.
- **The page:** dragging in a queue that another editor is changing; two new episodes in two tabs; typing in, and reloading, 98,000 characters; a gift's form while serials and readers are added; bad counts of passes; short names of time zones; a double click on "Spend"; a reader's place on the page through a reload or a new episode; and Thai, Persian, Arabic and German browsers.
- **Size:** 5,000 readers with 103 gifts each, 300 serials, and a queue of 300 longest drafts. A gift to everyone took about 0.1 s, a restart about 2 s, and the slowest screen, People, 3.5 s.
- **Saved data:** a file cut short, a missing folder with DATA_THERE=1, and a second server on the same folder are each refused at the start. A folder reached through a link works.

I didn't try a backup or a restore. `stet release` passes, but this machine lacks the tools for its `--verify` and for `stet deploy docker`, which makes out/backup.
