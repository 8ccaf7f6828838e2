# Lamplight

A serial fiction site. Editors write and post episodes, and give readers gift passes that expire. Readers also get a free pass after each waiting period, good for older episodes. A reader ticks a run of episodes, previews the passes that it would take, and confirms to open it for good. NOTES.md has the rules, and the questions that the brief left open.

    ADMIN_EMAIL=you@example.com ADMIN_PASSWORD=… stet run --watch   # then open http://127.0.0.1:8081

Sign in with those to create a serial, or to make others editors. Anyone can join as a reader, with a code that's mailed to them, which `stet run` prints. Editors can invite and disable readers, and admins can demote or disable each other.

To check it, run `stet prove` and `stet test --scripts`. The tests and `stet run --watch` need Node 22.15 or later, and one script needs Python 3.

## What's proved, and what's only tested
**Proved**
- Given a reader's passes and which episodes are new, the choice for a run has the soonest-expiring passes that fit, puts no free pass on a new episode, and fails only if too few fit. Finding those passes, telling which episodes are new, and copying the choice into a preview are only tested.
- A preview that can be confirmed lists all of the run's locked episodes, and none that's open.
- A confirmation that succeeds leaves the whole run open, and a run that's all open can't be confirmed again. That a failed one saves nothing is the store's promise, which is tested with crashes and disk faults.
- The function that fetches an episode's text gives it only to an editor, or to a reader who has opened it. No other code can read saved writing, apart from the editors' function for drafts.
- No mutation locks an opened episode again, spends a pass without opening an episode, removes a posted episode or moves its free-pass date, changes a gift other than by taking it back, or moves someone else's bookmark.
- Only an editor's calls can change a serial, or give or take back passes.

**Checked on every change,** which isn't saved if it fails
- No pass is spent twice.
- A pass is only spent by its holder, on an episode that it's good for, and a gift pass only before it expires or is taken back.

**Only tested**
- Confirming spends exactly the previewed passes or none, through old and forged previews, races, lost replies and restarts.
- When free passes arrive, and what date an episode gets when it's posted.
- No other reply gives away a locked text, a draft or another reader's passes.
- Everything that the page shows.

## Finding your way
- src/passes.stet chooses the passes, and src/runs.stet previews and opens a run.
- src/state.stet has the saved data and the rules for every change, and src/access.stet says who may see what.
- site/src/ is the page, which starts in app.stet. share/ has what both sides use.

The page uses Stet's look, data_table, dialog, toasts, menus, combobox, relative_time, avatar and icons. The episode list and a preview's steps don't use data_table, since they have to stay in reading order and a run can have no gaps, which its sorting and free selection would break. The People screen keeps the starter's list.

## Putting it online
Stet's pages are experimental, and `stet doc KNOWN.pages` lists their known bugs.

For a hosting service, run `stet release --verify --target x86_64-linux-gnu` and then `stet deploy docker`, which adds a Dockerfile and out/backup. Ship everything in out/, and give it these settings. `stet doc DEPLOY BACKUPS` has the rest.
- HOST=0.0.0.0 serves other machines, and PORT is 8080 by default. HOSTS lists the names that people call it by, separated by commas, such as notes.example.com or a router's nas.lan or nas.fritz.box. The server refuses any other, apart from an address or a local name such as localhost.
- STET_BEHIND_PROXY=https says that a proxy in front of it handles TLS. With no proxy, as on a local network, set it to `none`. Passwords and cookies then travel unencrypted.
- DATA is the folder that it saves in, which has to be on a disk that lasts. After the first start, set DATA_THERE=1, so that it won't start empty if that disk is missing. Back it up with `out/backup --from FOLDER --to NEW_FOLDER`, and never with cp.
- ADMIN_EMAIL and ADMIN_PASSWORD add an admin. Use an address that's yours, since its mail can reset the password. If no admin can sign in, a new address adds another.
- SMTP is the mail relay's HOST:PORT, and SMTP_LOGIN is user:password@HOST if it needs a login. MAIL_FROM is the sender's address, and SITE_URL is where a mail's links lead.
