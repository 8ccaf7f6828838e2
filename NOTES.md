# Notes

## Open questions
The brief leaves these open. Each has the answer that the app gives today.

- **Do free passes pile up?** No. Each expires when the next one arrives, so a reader holds at most one for each serial. That expiry is what it's compared with gift passes by.
- **When does the wait begin?** The periods run back to back from when the serial was created, and spending a pass doesn't restart them. A newcomer has the current period's pass at once. So a reader can spend two free passes seconds apart, at the end of one period and the start of the next. The alternative is a full wait after each one that's spent.
- **Should a shorter waiting period end the waits that have begun?** It doesn't. If an editor types 720 hours by mistake, whoever spends a free pass before that's corrected waits up to 30 days. The alternative is to cut their wait to the new period.
- **May one person have many accounts?** Yes. Each address can join, even ann+2@ beside ann@, and has its own free passes at once. So enough accounts can read every older episode with no wait. The alternatives are a first wait for newcomers, or invitations only.
- **Should an account have a quota?** Its only one is Stet's, of 100,000 saves a day, which can take about 50 MB of disk.
- **Will serials be written without spaces, as in Chinese?** Reading times assume not, and count such a paragraph as one word.
- **What makes an episode "older"?** Its age. The editor says for how many days a serial's episodes are new, and only a gift pass opens one until then.
- **When on its expiry date does a gift pass end?** At the end of that day, in the time zone of the editor who gave it. Readers see that moment in their own.

## Rules that always hold
Who may see and do what:
- A visitor can only join, sign in or reset a password.
- A reader sees every serial and its list of episodes, and only their own passes, open episodes and bookmarks.
- Only an editor can create or change a serial, write or post an episode, or give or take back gift passes. Editors read everything without passes.
- An admin is an editor who also gives out roles.

Passes and episodes:
- A reader never sees the text of a locked episode, or anything of a draft.
- A run opens whole or not at all, and episodes that are already open cost nothing.
- A run takes the soonest-expiring passes that can cover it, and is never refused if the reader's passes can cover it.
- Confirming spends exactly the passes that the preview showed, or nothing.
- No pass is spent twice, and each one that's spent opens exactly one episode.
- Nobody spends a pass that's someone else's, has expired, was taken back or is for another serial.
- A reader gets one free pass for a serial in each waiting period, and it never opens a new episode.
- A serial is never removed, and the date that its periods count from never moves.
- An episode that's been opened stays open for good.
- A posted episode is never removed, and the date when it accepts a free pass never moves.

## Other rules
- Among passes that expire at the same moment, the free pass goes first, then gifts for this serial, and then gifts for any serial. Gifts that still tie go in the order that they were given.
- A free pass goes on the first older episode in the run that's locked.
- A gift is 1 to 100 passes for each reader, for one serial or for any. A gift to every reader leaves out those who are disabled, are only invited or join later.
- A gift is refused while a name is typed in its Readers field but not picked.
- Taking a gift back ends its unspent passes for everyone who got it, and can't be undone.
- Changing the waiting period redraws the periods, so an unspent free pass's expiry may move. A reader who is waiting still gets their next pass when they were told. The new periods count from the expiry of the last free pass that the reader spent, or from the serial's creation if they've spent none.
- Changing how long episodes are new only affects those that are posted afterwards.
- An episode is written as a draft, of up to 100,000 characters, and gets the next number when it's posted. Its title and text can be corrected later.
- What an editor has typed in an episode or a serial's details stays on their device until they save or discard it, and Cancel asks first. Signing out erases it, and so may a reload once their session has ended.
- A locked episode shows its title, its dates and its reading time, at 230 words a minute.
- Times are shown without their seconds, so a free pass can arrive, or an episode accept one, up to a minute after the time that's shown.
- A reader's bookmark is the open episode that they last looked at. If it can't be saved, they read on and aren't told.
