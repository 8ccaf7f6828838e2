// Words that are longer than a phone is wide.
import test_tabs { BrowserTab, css }
import server/scenarios { TestClient }
import ../share/serial { Author, Blurb, SerialDetails, Title }
import ./account { joined, signed_in }
import ./gifts { GiftNote, Terms }
import ./helpers { post_episode }
import ./main { play }
import ./serials

with scenarios

const width = 390
const height = 800
const link = "https://www.example.com/creators/inesdelacruz/serials/tides_of_the_north"

fn long_title(letter: Str) -> Title { Title.of(letter.repeat(80)) else never }

// It has one episode, and every reader has two gift passes for it. Returns its id.
fn publish_widest(editor: TestClient, blurb: Blurb) -> Text {
  author = Author.of("W".repeat(60)) else never
  id = editor.send(Server.serials.create(SerialDetails { title: long_title("W"), author, blurb }))
  post_episode(editor, id, long_title("W"))
  note = GiftNote.of("W".repeat(140)) else never
  terms = Terms { serial_id: id, passes_each: 2, expires_at: Clock.now() + 72h, note }
  _ = editor.send(Server.gifts.give(:everyone, terms))
  id
}

fn open_phone(client: TestClient) -> BrowserTab {
  tab = client.open_tab("/")
  tab.resize(width, height)
  tab
}

fn is_on_screen(tab: BrowserTab, target: Str) -> Bool {
  box = tab.bounding_box(target)
  0 <= box.x
    and box.x + box.width <= F64(width)
    and 0 <= box.y
    and box.y + box.height <= F64(height)
}

test "a link in a blurb leaves the menu and the preview on a phone's screen" with test_tabs {
  play(() => {
    (editor, ann) = (signed_in("admin"), joined("ann"))
    id = publish_widest(editor, "More at {link}")
    tab = open_phone(ann)
    for address in ["/", "/passes", "/serials/{id}/episodes/1", "/serials/{id}"] {
      tab.visit(address)
      expect not tab.overflows_horizontally(css("html"))
      expect is_on_screen(tab, "Library") and is_on_screen(tab, "Passes")
    }

    expect is_on_screen(tab, css(".blurb")) and not tab.overflows_horizontally(css(".blurb"))
    for control in ["Pick episode 1", "Preview passes"] { tab.click(control) }
    expect not tab.overflows_horizontally(css("dialog"))
    expect is_on_screen(tab, css(".pass")) and is_on_screen(tab, "Spend 1 pass")
    expect tab.bounding_box(css(".pass")).y < tab.bounding_box("Spend 1 pass").y
  })
}
