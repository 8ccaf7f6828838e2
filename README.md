# Lamplight

Lamplight is a site for serial fiction, where readers open episodes with passes.

Editors write episodes, and post them by hand or queue them for a weekly schedule. They also give readers gift passes, which expire. A reader gets a free pass for each serial after each waiting period, which is good only for older episodes. An editor can make a serial's first episodes a sample, which needs no pass.

A reader ticks a run of episodes, previews the passes that it would take, and confirms to open it for good. The passes that expire soonest are spent first. SPEC.md is the owner's brief, and NOTES.md has the rules and the known limits.

## Trying it
You need Stet, and Node 22.15 or later. Run this at the top of the project:

    ADMIN_EMAIL=editor@example.com ADMIN_PASSWORD=lamplight-demo-password stet run --watch

The first build can take a minute or two. Once it prints "Open http://127.0.0.1:8081", go there. The site saves in the folder data/, and prints its mail in the terminal in place of sending it.

1. **Post an episode.** Sign in with that address and password. Press "New serial", enter a title and an author, and press "Create serial". Press "Write an episode", enter a title and a text, and then press "Save and preview", "Post as episode 1" and "Post".
2. **Join as a reader.** Go to the same address in a private window, and press "Create an account". Enter ann@example.com, a name and a password, and press "Join". Copy the code from the terminal, and press "Join" again. Choose the serial. Its episode says "Gift pass only", since it's new for 7 days and a free pass can't open it until then.
3. **Be given a pass.** In the editor's window, go to "Gifts" and press "Give passes". Switch on "Every reader", and press "Give". The reader now has three gift passes.
4. **Preview and confirm.** In the reader's window, tick the episode and press "Preview passes", which shows the pass that it would take. Press "Spend 1 pass", and then "Start reading". The Passes screen has the two that are left, and the one that was spent.

That first account is an admin, who can make others editors on the People screen. Editors can invite and disable readers there, and admins can demote or disable each other.

## What's proved, and what's only tested
To check it all, run `stet prove` and `stet test --scripts`. A few tests need Chromium, and one script needs Python 3.

What's proved holds for every input. The proofs are about the server's calls, apart from one about signing out, so everything that the page shows is only tested.

### The promises in SPEC.md
**A run opens whole or not at all.** It's proved that a confirmation spends exactly the passes that it was shown, opens all of the run that isn't in the sample, and changes nothing else. One that's refused changes nothing. That this holds through crashes, disk faults, races and lost replies is only tested.

**A run takes the soonest-expiring passes that can cover it, and skips what's open.** It's proved that a preview gives each locked episode one pass that the reader holds and the episode accepts, and charges for none that's open. It takes the soonest-expiring, and in a tie the free pass, and then gifts for this serial. A run of posted episodes is never refused for want of passes if there's any way for the reader's to cover it. It's only tested which older episode gets the free pass, which of two gifts goes first if they tie in every way, and what a preview says of being short.

**Confirming an old preview never spends a pass twice.** It's proved that a confirmation is accepted just when a fresh preview would show the same episodes and passes. No change that the server can make spends a pass twice, and each pass that's spent opens exactly one episode. A pass is only spent by its holder, on an episode that it's good for, and before it expires or is taken back.

**An episode is opened for good.** It's proved that once a reader has opened an episode, no change takes it from them, even if it leaves the sample. It's only tested that they keep a text that was sent just before a power cut.

**Readers never see the text of a locked episode.** It's proved that an episode's saved text goes to editors and to readers who have opened it, and to nobody else, even while it's in the sample. Nothing that a reader is told about serials, episodes, passes, runs or bookmarks is taken from a locked text or a draft, apart from a posted episode's title and reading time. It's only tested that an editor's save copies no writing to where readers can see it.

**A reader gets one free pass after each waiting period, for older episodes only.** It's proved that a reader has one free pass for a serial in each period, which expires when that period does and never opens a new episode. Someone who spends it waits until exactly the end of the period. Changing the period's length can move an unspent pass's expiry.

**The episode list shows what's open, and when each episode accepts a free pass.** It's proved that the list that the server sends has just the posted episodes, in order, and says which are open, which are in the sample and when each accepts a free pass. Its titles and reading times are only tested, and so are the library and the lists of passes and gifts.

### Everything else
**Serials and episodes.** It's proved that a serial or a posted episode is never removed. The date when a serial was created never moves, nor the date when an episode accepts a free pass. A posted episode has a text, and is new for as many days as its serial said then, and episode numbers have no gaps. A draft or a correction is saved as it was sent, and posting saves the text that the editor saw and uses up that draft.

It's only tested that a serial's details are saved as the editor gave them, and that deleting a draft removes just that one.

**Gifts.** It's proved that a gift has the serial, count and moment of expiry that the editor's page sent, and only changes by being taken back, which touches no other gift. A gift for chosen readers goes to all of them and nobody else. One for every reader goes to each who isn't disabled or only invited.

It's only tested that a gift for every reader leaves out everyone else, and that typing a whole address picks nobody else. Working out the expiry from the last day that the editor chose is tested around every kind of clock change in the rest of 2027.

**Samples.** It's proved that no pass is spent on an episode while it's in the sample, and that only a posted episode in the sample opens without one. A reader can open any such episode, which starts no wait. An editor's call opens nothing, and nor does a bookmark.

It's only tested that the page opens a sample episode just when a reader goes to it, and says so if it can't. It's also only tested that sampling is left out of the spent passes and the editors' counts, that a preview counts the sample episodes that it skips, and that a serial from before there were samples has a sample of 0.

**Schedules.** A slot is a time at which a schedule posts the first queued draft. It's proved that a slot that passes with a draft queued uses up the first one, and adds the next episode, dated at the slot and with that draft's saved title and text. No slot passes early or twice, and each time the posting job runs on a queue whose slot has come, it posts one episode. Any slots that have come are posted before an editor changes a serial's details, schedule, queue or existing drafts, or posts by hand. The episode list tells of a next episode just when a queued draft has a slot, with the dates that it would get and whether it would be in the sample.

The proofs only show that each slot is later than the last. That slots fall on the schedule's days and time, from its "not before" date, is tested against cron around the clock changes of every time zone. It's only tested that the job runs within five seconds of a slot, and after a restart, a crash or a disk fault, and that a schedule is saved as it was given or refused at its field. The dates on the library card and at the end of the latest episode are only tested too.

**Queues.** It's proved that a queue has only its own serial's drafts. Queuing puts a draft at the end, unless it's already queued, taking one out leaves the rest in order, and a move loses or adds none. Changing, moving, taking out or deleting a draft is refused from its slot until it's posted. All that a reader learns from a queue is when its first draft comes, and not which drafts are in it or how many.

That no draft is in a queue twice is checked on every change, and isn't proved. It's only tested that those refusals go on once the draft is posted, where a moved draft lands, and which numbers and slots editors are shown.

**Who may do what.** It's proved that only an editor changes a serial, its sample, its schedule or its queue, apart from a slot's posting a queued draft. Only an editor gives or takes back passes, or sets someone else's name, and nobody moves someone else's bookmark.

Accounts and roles are only tested. It's also only tested that an editor's valid calls are accepted, that a reader is refused the editors' queries, that a visitor is refused a sample, and that no reply gives away another reader's passes or an email address.

**The page.** It's proved that no screen signs out unless it has first found no unsaved writing, or had a yes to a question. This rests on Stet's experimental model of a page.

It's only tested that it finds all the writing, and that the question is about that. The tests also check that a reader is never warned of an unsaved bookmark or visit, and that every screen fits a phone that's 390 pixels wide, with the longest words that are allowed.

### Where the proofs stop
- They're about calls that end, so they don't rule out a panic, which gets a 500 and saves nothing.
- They take Stet's word for its store, for who is signed in and what time it is, and for sending the reply that a call returns.
- A request of over 2 MB is refused before any call, so a huge run has to be opened in parts.
- The proofs about hidden writing and queues cover the calls that src/privacy.stet lists, and a test fails if a new one is missing there. The compiler checks that only three functions can look inside saved writing: two in src/access.stet, and `posting.catch_up`, which returns nothing.
- The rules in src/rules/ are proved of every change that this release can make, and are also checked before each is saved. Data that another release saved is only checked, when the server starts, and only against those in `State.invariants`.

To catch what the claims leave out, src/sequences.tests plays drawn sequences of 300 posts, gifts, take-backs, waits, changed terms and samples, visits, old previews, changes to schedules and queues, outages and restarts. It compares the server with the plain model in src/model.tests after each step.

## Finding your way
- src/access.stet says who may see what, and what the code means by "open", "opened" and "may have the text".
- src/state.stet has the saved data, and lists the rules for every change. src/rules/ has those rules, in a file for each subject.
- src/passes.stet chooses the passes, and src/runs.stet previews and opens a run.
- src/slots.stet works out a schedule's slots, and src/posting.stet posts at them. src/schedules.stet and src/queues.stet have the editors' calls.
- src/access_spec.stet, src/holdings.stet, src/run_spec.stet and src/posting_spec.stet define the words that the claims use, and src/proofs/ has their lemmas.
- site/src/ is the page, which starts in app.stet. Its visits.stet saves what reading changes, and sign_out.stet asks before writing is erased. share/ has what both sides use.

The page uses Stet's look, data_table, sortable, dialog, toasts, menus, combobox, drafts, relative_time, avatar and icons. The episode list and a preview's steps don't use data_table, since they have to stay in reading order and a run can have no gaps, which its sorting and free selection would break. The People screen keeps the starter's list.

## Putting it online
Stet's pages are experimental, and `stet doc KNOWN.pages` lists their known bugs.

The time zones' rules are built into the server, so if a country changes its clocks, deploy a build with the new rules before they take effect. If you're too late, remove the schedules in that zone first and set them again afterwards, or a slot that has passed could move and come again.

For a hosting service, run `stet release --verify --target x86_64-linux-gnu` and then `stet deploy docker`, which adds a Dockerfile and out/backup. Ship everything in out/, and give it these settings. `stet doc DEPLOY BACKUPS` has the rest.
- HOST=0.0.0.0 serves other machines, and PORT is 8080 by default. HOSTS lists the names that people call it by, separated by commas, such as notes.example.com or a router's nas.lan or nas.fritz.box. The server refuses any other, apart from an address or a local name such as localhost.
- STET_BEHIND_PROXY=https says that a proxy in front of it handles TLS. With no proxy, as on a local network, set it to `none`. Passwords and cookies then travel unencrypted.
- DATA is the folder that it saves in, which has to be on a disk that lasts. After the first start, set DATA_THERE=1, so that it won't start empty if that disk is missing. Back it up with `out/backup --from FOLDER --to NEW_FOLDER`, and never with cp.
- ADMIN_EMAIL and ADMIN_PASSWORD add an admin. Don't use the password above, and use an address that's yours, since its mail can reset the password. If no admin can sign in, a new address adds another.
- SMTP is the mail relay's HOST:PORT, and SMTP_LOGIN is user:password@HOST if it needs a login. MAIL_FROM is the sender's address, and SITE_URL is where a mail's links lead.

The server refuses to start on a saved file that's cut short, or on a folder that another server is using. Nobody has yet tried `--verify`, `stet deploy docker`, a backup, a restore or a change to a time zone's rules on this app, so try a restore before you rely on one.

For a sense of its speed, a review in January 2027 timed it by hand. With 9,000 episodes, the list, the library, a preview and the spent passes each took under 0.1 s, and a run of 8,000 opened in 0.15 s. With 5,000 readers who each had 103 gifts, a gift to everyone took about 0.1 s, a restart about 2 s, and the slowest screen, People, 3.5 s.
