// Words that are longer than a phone is wide.
import test_tabs { BrowserTab, css }
import server/scenarios { TestClient }
import ../share/serial { Author, Blurb, SerialDetails, Title }
import ./account { join_as, joined, signed_in }
import ./gifts { GiftNote, Terms }
import ./helpers { open_run, post_episode, queue_draft, set_schedule, twice_weekly, write_draft }
import ./main { play }
import ./serials

with scenarios

const width = 390
const height = 800
const link = "https://www.example.com/creators/inesdelacruz/serials/tides_of_the_north"

fn long_title(letter: Str) -> Title { Title.of(letter.repeat(80)) else never }

// It has one episode, and every reader has two gift passes for it. Returns its id.
fn publish_widest(editor: TestClient, blurb: Blurb) -> Text {
  author = Author.of("W".repeat(60)) else never
  id = editor.send(Server.serials.create(SerialDetails { title: long_title("W"), author, blurb }))
  post_episode(editor, id, long_title("W"))
  note = GiftNote.of("W".repeat(140)) else never
  terms = Terms { serial_id: id, passes_each: 2, expires_at: Clock.now() + 72h, note }
  _ = editor.send(Server.gifts.give(:everyone, terms))
  id
}

fn open_phone(client: TestClient) -> BrowserTab {
  tab = client.open_tab("/")
  tab.resize(width, height)
  tab
}

fn is_on_screen(tab: BrowserTab, target: Str) -> Bool {
  box = tab.bounding_box(target)
  0 <= box.x
    and box.x + box.width <= F64(width)
    and 0 <= box.y
    and box.y + box.height <= F64(height)
}

test "a link in a blurb leaves the menu and the preview on a phone's screen" with test_tabs {
  play(() => {
    (editor, ann) = (signed_in("admin"), joined("ann"))
    id = publish_widest(editor, "More at {link}")
    tab = open_phone(ann)
    for address in ["/", "/passes", "/serials/{id}/episodes/1", "/serials/{id}"] {
      tab.visit(address)
      expect not tab.overflows_horizontally(css("html"))
      expect is_on_screen(tab, "Library") and is_on_screen(tab, "Passes")
    }

    expect is_on_screen(tab, css(".blurb")) and not tab.overflows_horizontally(css(".blurb"))
    for control in ["Pick episode 1", "Preview passes"] { tab.click(control) }
    expect not tab.overflows_horizontally(css("dialog"))
    expect is_on_screen(tab, css(".pass")) and is_on_screen(tab, "Spend 1 pass")
    expect tab.bounding_box(css(".pass")).y < tab.bounding_box("Spend 1 pass").y
  })
}

// ## Every screen

// These each hold words. A select and a cover are left out, since they shorten theirs on purpose.
const holders: [Str] = [
  "html", "dialog", "h1", "h2", "h3", "p", "li", "a", "small", "q", "td", "button", ".chip",
  ".toast", "[role=listbox]", "[role=option]", "[popover]",
]

const first_choice = css(":popover-open input")

// Follows each route, which is an address and then the controls to press. Returns what's too wide
// for its box at the end of any step.
fn spills(tab: BrowserTab, routes: [List<Text>]) -> List<Text> {
  var found = List<Text>()
  for route in routes {
    for i, step in route {
      if i == 0 { tab.visit(step) } else { tab.click(step) }
      found.append(spills_here(tab).map(holder => "{holder} after {step.first_bytes(60)}"))
    }
  }

  found
}

fn spills_here(tab: BrowserTab) -> List<Text> {
  holders
    .filter(it => tab.count(css(it)) > 0 and tab.overflows_horizontally(css(it)))
    .map(it => Text(it))
}

test "every screen fits a phone, when each thing that people write is one longest word"
    with test_tabs {
  set_time_limit(3m)
  play(() => {
    (name, mailbox) = ("W".repeat(100), "w".repeat(64))
    join_as(name, "{mailbox}@example.com")
    (editor, reader) = (signed_in("admin"), signed_in(mailbox))
    id = publish_widest(editor, Blurb.of("W".repeat(600)) else never)
    post_episode(editor, id, long_title("M"))
    open_run(reader, id, 1, 1)
    set_schedule(editor, id, twice_weekly)
    (queued, draft) =
      (queue_draft(editor, id, long_title("Q")), write_draft(editor, id, long_title("D")))
    serial: Text = "/serials/{id}"

    expect spills(open_phone(reader), [
      ["/", "Account menu"],
      ["/passes", "Filter by Serial", first_choice],
      [copy serial, "Pick episode 2", "Preview passes"],
      ["{serial}/episodes/1"],
      ["{serial}/episodes/2"],
    ]) == []

    desk = open_phone(editor)
    expect spills(desk, [
      ["/"],
      ["/people"],
      [copy serial, "Add to queue: {draft.manuscript.title}"],
      ["{serial}/edit"],
      ["{serial}/schedule"],
      ["{serial}/write"],
      ["{serial}/episodes/1"],
      ["{serial}/episodes/1/edit"],
      ["{serial}/drafts/{queued.id}"],
      ["{serial}/drafts/{queued.id}/edit"],
      ["/gifts", "Filter by Good for", first_choice],
      ["/gifts", "Take back from {name}"],
      ["/gifts", "Give passes"],
    ]) == []

    // The reader is listed, then refused as not picked, and then picked.
    desk.type("Readers", mailbox)
    expect spills_here(desk) == []
    desk.press("tab")
    desk.click("Give")
    expect spills_here(desk) == []
    desk.type("Readers", mailbox)
    desk.press("enter")
    expect desk.count(css(".chip")) == 1 and spills_here(desk) == []

    desk.visit("{serial}/write")
    desk.type("Title", long_title("W"))
    for control in ["Account menu", "Sign out"] { desk.click(control) }
    expect desk.is_visible("Stay signed in") and spills_here(desk) == []
  })
}
