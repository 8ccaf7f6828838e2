# Lamplight

A serial fiction site. Editors write episodes, post them by hand or queue them for a weekly schedule, and give readers gift passes that expire. Readers also get a free pass after each waiting period, good for older episodes. A reader ticks a run of episodes, previews the passes that it would take, and confirms to open it for good. They're also told when the next episode comes. An editor can make a serial's first episodes a sample, which needs no pass. NOTES.md has the rules and the known limits.

    ADMIN_EMAIL=you@example.com ADMIN_PASSWORD=… stet run --watch   # then open http://127.0.0.1:8081

Sign in with those to create a serial, or to make others editors. People join as readers with a code that's mailed to them, which `stet run` prints. Someone whose invitation has expired has to be invited again. Editors can invite and disable readers, and admins can demote or disable each other.

To check it, run `stet prove` and `stet test --scripts`. The tests and `stet run --watch` need Node 22.15 or later, a few page tests need Chromium, and one script needs Python 3.

## What's proved, and what's only tested
The proofs are about the server, apart from one about signing out. A slot is a time at which a schedule posts the first queued draft.

**Proved of every change that the server can make,** and also checked before each is saved
- No gift pass or free pass is spent twice, and each one that's spent opens exactly one episode.
- A pass is only spent by its holder, on an episode that it's good for, and before it expires or is taken back.
- No pass is spent on an episode while it's in the sample, and only a posted episode in the sample opens without one.
- A reader who spends a free pass waits until exactly the end of that waiting period.
- Once an episode is saved as open for a reader, it stays open, even if it leaves the sample.
- A serial or a posted episode is never removed. The date when a serial was created never moves, nor the date when an episode accepts a free pass.
- A posted episode has a text, and is new for as many days as its serial said then. Episode numbers have no gaps.
- A slot that passes with a draft queued uses up the first one, and adds the next episode, dated at the slot. No slot passes early or twice.
- Any slots that have come are posted before an editor changes a serial's details, schedule, queue or existing drafts, or posts by hand.
- A queue has only its own serial's drafts. That none is in it twice is checked on every change, and isn't proved.
- Only an editor changes a serial, its sample, its schedule or its queue, apart from a slot's posting a queued draft. Only an editor gives or takes back passes, or sets someone else's name. A gift only changes by being taken back, and nobody moves someone else's bookmark.

**Proved of what each call to the server does**
- A reader has one free pass for a serial in each waiting period, which expires when that period does. Changing the period's length can move that expiry.
- A preview gives each locked episode of the run one pass that the reader holds and the episode accepts, and charges for none that's open or in the sample. It takes the soonest-expiring, and in a tie the free pass, and then gifts for this serial.
- A run of posted episodes is never refused for want of passes if there's any way for the reader's to cover it.
- A serial's list has just its posted episodes, in order, and says which are open, which are in the sample and when each accepts a free pass. It tells of a next episode just when a queued draft has a slot, with the dates that it would get and whether it would be in the sample.
- A slot's episode has the title and text that were saved in the first queued draft. Each time the posting job runs on a queue whose slot has come, it posts one episode.
- Queuing puts a draft at the end, unless it's already queued, taking one out leaves the rest in order, and a move loses or adds none.
- Changing, moving, taking out or deleting a draft whose slot has come is refused. That's proved while the draft is waiting to be posted, and tested for afterwards.
- A confirmation is accepted just when a fresh preview would show the same episodes and passes. It spends exactly those passes, opens all of the run that isn't in the sample, and changes nothing else. One that's refused changes nothing.
- A reader can open any posted episode in the sample, which starts no wait and spends no pass. An editor's call opens nothing, and nor does a bookmark.
- An episode's saved text goes to editors, and to readers for whom it's saved as open. Nobody else gets any, even while it's in the sample. So someone keeps every episode whose text they were sent as a reader.
- A draft or a correction is saved as it was sent. Posting saves the text that the editor saw, and uses up that draft.
- Nothing that a reader is told about serials, episodes, passes, runs or bookmarks is taken from a locked text or a draft, apart from a posted episode's title and reading time. That an editor's save copies no writing to where readers can see it is only tested.
- All that a reader learns from a queue is when its first draft comes, and not which drafts are in it or how many.
- A gift has the serial, count and moment of expiry that the editor's page sent. Working out that moment from the last day that they chose is only tested.
- A gift for chosen readers goes to all of them and nobody else. One for every reader goes to each who isn't disabled or only invited. Taking it back touches no other gift.

**Proved of the page**
- No screen signs out unless it has first found no unsaved writing, or had a yes to a question. That it finds all the writing, and that the question is about that, is only tested. This rests on Stet's experimental model of a page.

**Where the proofs stop**
- They're about calls that end, so they don't rule out a panic, which gets a 500 and saves nothing.
- They take Stet's word for its store, for who is signed in and what time it is, and for sending the reply that a call returns.
- They don't show that a slot falls on the right day or time, but only that each is later than the last.
- A request of over 2 MB is refused before any call, so a huge run has to be opened in parts.
- The proof about hidden writing covers the calls that src/privacy.stet lists, and a test fails if a new one is missing there. The compiler checks that only three functions can look inside saved writing: two in src/access.stet, and `posting.catch_up`, which returns nothing.
- Data that another release saved is only checked, when the server starts, and only against the rules in `State.invariants`.

**Only tested**
- That a run opens whole or not at all through crashes, disk faults, races and lost replies.
- That slots fall on the schedule's days and time, from its "not before" date. They're compared with cron's around the clock changes of every time zone.
- That the job runs within five seconds of a slot, and after a restart, a crash or a disk fault.
- That a schedule is saved as it was given or refused at its field, where a moved draft lands, the numbers and slots that editors are shown, and the date on the library card and at the end of the latest episode.
- Which older episode gets the free pass, and which of two gifts goes first if they tie in every way.
- That the page opens a sample episode just when a reader goes to it, says so if it can't, and never warns a reader of an unsaved bookmark or visit. Also that a text that's been sent outlasts a power cut, that sampling is left out of the spent passes and the editors' counts, that a preview counts the sample episodes that it skips, and that a visitor is refused a sample.
- That typing a whole address picks nobody else, and that a gift ends with its last day around every kind of clock change in 2027.
- That every screen fits a phone that's 390 pixels wide, with the longest words that are allowed.
- That a gift for every reader leaves out editors, and those who are disabled or only invited.
- That a serial's details are saved as the editor gave them, that one saved before there were samples has a sample of 0, and that deleting a draft removes just that one.
- That an editor's valid calls are accepted, and that a reader is refused the editors' queries.
- The library, the lists of passes and gifts, the titles and reading times that are shown, and a preview's reasons for being short.
- That no reply gives away another reader's passes, or an email address.
- Accounts and roles, and everything that the page shows.

src/sequences.tests also plays drawn sequences of 300 posts, gifts, take-backs, waits, changed terms and samples, visits, old previews, changes to schedules and queues, outages and restarts, and compares the server with the plain model in src/model.tests after each step.

## Finding your way
- src/passes.stet chooses the passes, and src/runs.stet previews and opens a run.
- src/slots.stet works out a schedule's slots, and src/posting.stet posts at them. src/schedules.stet and src/queues.stet have the editors' calls.
- src/state.stet has the saved data and the rules for every change, and src/access.stet says who may see what.
- src/holdings.stet, src/run_spec.stet and src/posting_spec.stet define the words that the claims use, and src/proofs/ has their lemmas.
- site/src/ is the page, which starts in app.stet. Its visits.stet saves what reading changes, and sign_out.stet asks before writing is erased. share/ has what both sides use.

The page uses Stet's look, data_table, sortable, dialog, toasts, menus, combobox, drafts, relative_time, avatar and icons. The episode list and a preview's steps don't use data_table, since they have to stay in reading order and a run can have no gaps, which its sorting and free selection would break. The People screen keeps the starter's list.

## Putting it online
Stet's pages are experimental, and `stet doc KNOWN.pages` lists their known bugs.

The time zones' rules are built into the server, so if a country changes its clocks, deploy a build with the new rules before they take effect. If you're too late, remove the schedules in that zone first and set them again afterwards, or a slot that has passed could move and come again.

For a hosting service, run `stet release --verify --target x86_64-linux-gnu` and then `stet deploy docker`, which adds a Dockerfile and out/backup. Ship everything in out/, and give it these settings. `stet doc DEPLOY BACKUPS` has the rest.
- HOST=0.0.0.0 serves other machines, and PORT is 8080 by default. HOSTS lists the names that people call it by, separated by commas, such as notes.example.com or a router's nas.lan or nas.fritz.box. The server refuses any other, apart from an address or a local name such as localhost.
- STET_BEHIND_PROXY=https says that a proxy in front of it handles TLS. With no proxy, as on a local network, set it to `none`. Passwords and cookies then travel unencrypted.
- DATA is the folder that it saves in, which has to be on a disk that lasts. After the first start, set DATA_THERE=1, so that it won't start empty if that disk is missing. Back it up with `out/backup --from FOLDER --to NEW_FOLDER`, and never with cp.
- ADMIN_EMAIL and ADMIN_PASSWORD add an admin. Use an address that's yours, since its mail can reset the password. If no admin can sign in, a new address adds another.
- SMTP is the mail relay's HOST:PORT, and SMTP_LOGIN is user:password@HOST if it needs a login. MAIL_FROM is the sender's address, and SITE_URL is where a mail's links lead.
