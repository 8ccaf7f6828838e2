// What the scenes share, apart from the people in them. Those come from the starter's account.tests
// and people.tests.
import calls { Edit, ExportCall, Seen }
import test_tabs { BrowserTab, open_blank_tab }
import time
import server/scenarios { TestClient, move_clock, wait }
import ../share/episode { Manuscript }
import ../share/schedule { Schedule }
import ../share/serial { SampleSize, SerialDetails, Title }
import ./account { sign_in_by_form }
import ./gifts { PassCount, Terms }
import ./library
import ./queues
import ./reading
import ./runs { Plan, Run }
import ./schedules
import ./serials
import ./wallet
import ./writing { ShownDraft }

// Signs the admin in at this address, on a device that's in this time zone.
pub fn open_admin_tab(address: Str, zone: Str) -> BrowserTab {
  tab = open_blank_tab()
  tab.set_time_zone(zone)
  tab.visit(address)
  sign_in_by_form(tab, "admin", "a-password")
  tab
}

// ## Serials and episodes

// Its free passes come every 24 hours, and its episodes are new for 7 days. Returns its id.
pub fn create_serial(editor: TestClient, title: Title = "Tides") -> Text {
  editor.send(Server.serials.create(SerialDetails { title, author: "Ines", blurb: "" }))
}

// Returns the call without sending it, so that a scene can choose its moment.
pub fn details_change(
  editor: TestClient,
  serial_id: Str,
  make_edit: fn(edit SerialDetails),
) -> ExportCall<SerialDetails> {
  saved = editor.send(Server.serials.details_of(serial_id))
  var changed = copy saved
  make_edit(edit changed)
  Server.serials.update(serial_id, Edit.of(saved, changed))
}

pub fn change_details(editor: TestClient, serial_id: Str, make_edit: fn(edit SerialDetails)) {
  _ = editor.send(details_change(editor, serial_id, make_edit))
}

pub fn write_draft(editor: TestClient, serial_id: Str, title: Title) -> ShownDraft {
  manuscript = Manuscript { title, body: "The text of {title}." }
  id = editor.send(Server.writing.add_draft(serial_id, manuscript))
  editor.send(Server.writing.draft(serial_id, id))
}

pub fn post_episode(editor: TestClient, serial_id: Str, title: Title) {
  editor.send(Server.writing.post(serial_id, Seen.of(write_draft(editor, serial_id, title))))
}

// Posts three episodes on March 1, and two more a week later. So it returns just after 09:00 on
// March 8, when a waiting period has just begun, 1 to 3 are older, and 4 and 5 are new.
pub fn publish_tides(editor: TestClient) -> Text {
  tides = create_serial(editor)
  for title in ["Ebb", "Slack", "Flood"] { post_episode(editor, tides, title) }
  wait(24h * 7)
  for title in ["Surge", "Wrack"] { post_episode(editor, tides, title) }
  tides
}

// ## Passes and runs

pub fn reader_id(editor: TestClient, name: Str) -> Text {
  (editor.send(Server.gifts.readers()).first_where(reader => reader.name == name) else never).id
}

pub fn give_passes(
  editor: TestClient,
  name: Str,
  count: PassCount,
  lasting: Duration = 72h,
  serial_id: Text? = none,
) {
  terms = Terms { serial_id, passes_each: count, expires_at: Clock.now() + lasting, note: "" }
  _ = editor.send(Server.gifts.give(:chosen([reader_id(editor, name)]), terms))
}

// Says which episodes are open, and which passes are left.
pub fn standing(reader: TestClient, serial_id: Str) -> Text {
  episodes = reader.send(Server.library.serial_page(serial_id)).episodes
  open = episodes.filter(it => it.is_open).map(it => "{it.number}").join(" ")
  passes = reader.send(Server.wallet.for_serial(serial_id))
  "open [{open}], free {Int(passes.free is :ready(_))}, gifts {passes.gifts.sum(it => it.count)}"
}

// Describes a preview, with each pass's kind and the hours until it expires, rounded up.
pub fn previewed(reader: TestClient, serial_id: Str, first: Int, last: Int) -> Text {
  match reader.send(Server.runs.preview(Run { serial_id, first, last })) {
    :already_open => "open"
    :short(shortfall) => "short: {shortfall.locked} locked, {shortfall.gift_passes} gifts"
    :ready(plan) => plan.steps
      .map(step => {
        kind = if step.pass is :free(_) { "free" } else { "gift" }
        "{step.number} {kind} {(step.pass.expiry() - Clock.now()).round_up(1h) / 1h}h"
      })
      .join(", ")
  }
}

pub fn plan_for(reader: TestClient, serial_id: Str, first: Int, last: Int) -> Plan {
  preview = reader.send(Server.runs.preview(Run { serial_id, first, last }))
  :ready(plan) = preview else panic("the run can't be opened")
  plan
}

pub fn confirmation(reader: TestClient, serial_id: Str, first: Int, last: Int) -> ExportCall<()> {
  Server.runs.confirm(Seen.of(plan_for(reader, serial_id, first, last)))
}

pub fn open_run(reader: TestClient, serial_id: Str, first: Int, last: Int) {
  reader.send(confirmation(reader, serial_id, first, last))
}

// ## Samples

pub fn set_sample(editor: TestClient, serial_id: Str, sample: SampleSize) {
  change_details(editor, serial_id, it => { it.sample = sample })
}

// As `publish_tides`, with a sample of 2. Ann, who has to have joined, gets one gift pass.
pub fn sample_tides(editor: TestClient) -> Text {
  tides = publish_tides(editor)
  set_sample(editor, tides, 2)
  give_passes(editor, "ann", 1)
  tides
}

// Gets a sample episode's text as the page does, but saves no bookmark.
pub fn read_sample(reader: TestClient, serial_id: Str, number: Int) -> Text? {
  reader.send(Server.reading.open_sample(serial_id, number))
  reader.send(Server.reading.text(serial_id, number))
}

// ## Schedules and queues

pub const twice_weekly = Schedule {
  weekdays: [:monday, :thursday],
  time_of_day: time.TimeOfDay { hour: 18, minute: 0, second: 0, ms: 0 },
  zone: "America/New_York",
}

pub fn set_schedule(editor: TestClient, serial_id: Str, schedule: Schedule?) {
  saved = editor.send(Server.schedules.of_serial(serial_id))
  _ = editor.send(Server.schedules.set(serial_id, Edit.of(saved, schedule)))
}

// Reads a time of 2027 in UTC, such as "03-11 23:00:00".
pub fn utc(text: Str) -> Moment { time.parse("2027-{text.replace(" ", "T")}Z") else never }

// The reverse, which leaves out the seconds if they're exactly 0.
pub fn brief(moment: Moment) -> Text {
  time.format(moment).replace("2027-", "").replace("T", " ").replace(":00.000Z", "")
}

pub fn skip_to(text: Str) { move_clock(utc(text) - Clock.now()) }

pub fn queue_draft(editor: TestClient, serial_id: Str, title: Title) -> ShownDraft {
  draft = write_draft(editor, serial_id, title)
  editor.send(Server.queues.add(serial_id, draft.id))
  draft
}

pub data QueuedTides { id: Text, anchor: ShownDraft, buoy: ShownDraft, cove: ShownDraft }

// Returns on Tuesday, March 9, when Tides has five episodes, comes twice weekly, and has three
// drafts queued.
pub fn queue_tides(editor: TestClient) -> QueuedTides {
  id = create_serial(editor)
  for title in ["Ebb", "Slack", "Flood"] { post_episode(editor, id, title) }
  skip_to("03-09 12:00:00")
  for title in ["Surge", "Wrack"] { post_episode(editor, id, title) }
  set_schedule(editor, id, twice_weekly)
  QueuedTides {
    id,
    anchor: queue_draft(editor, id, "Anchor"),
    buoy: queue_draft(editor, id, "Buoy"),
    cove: queue_draft(editor, id, "Cove"),
  }
}

pub fn queued(editor: TestClient, serial_id: Str) -> List<Text> {
  drafts = editor.send(Server.queues.of_serial(serial_id)).drafts
  drafts.map(it => "{it.number} {it.title} {it.slot.map(brief) else "waits"}")
}

// Lists what has been posted since `queue_tides`, with when each accepts a free pass.
pub fn arrivals(client: TestClient, serial_id: Str) -> List<Text> {
  episodes = client.send(Server.library.serial_page(serial_id)).episodes
  episodes[5..].map(
    it => "{it.number} {it.title} {brief(it.posted_at)}, free {brief(it.free_from)}"
  )
}

// What `arrivals` gives for the first two slots after `queue_tides`.
pub const anchor_as_6 = "6 Anchor 03-11 23:00, free 03-18 23:00"
pub const buoy_as_7 = "7 Buoy 03-15 22:00, free 03-22 22:00"
