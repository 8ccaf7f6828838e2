// What the scenes share.
import calls { Seen }
import server/scenarios { TestClient }
import ../share/episode { Manuscript }
import ../share/serial { SerialDetails, Title }
import ./gifts { PassCount, Terms }
import ./serials
import ./writing { ShownDraft }

// Its free passes come every 24 hours, and its episodes are new for 7 days. Returns its id.
pub fn create_serial(editor: TestClient, title: Title = "Tides") -> Text {
  editor.send(Server.serials.create(SerialDetails { title, author: "Ines", blurb: "" }))
}

pub fn write_draft(editor: TestClient, serial_id: Str, title: Title) -> ShownDraft {
  manuscript = Manuscript { title, body: "The text of {title}." }
  id = editor.send(Server.writing.add_draft(serial_id, manuscript))
  editor.send(Server.writing.draft(serial_id, id))
}

pub fn post_episode(editor: TestClient, serial_id: Str, title: Title) {
  editor.send(Server.writing.post(serial_id, Seen.of(write_draft(editor, serial_id, title))))
}

pub fn reader_id(editor: TestClient, name: Str) -> Text {
  (editor.send(Server.gifts.readers()).first_where(reader => reader.name == name) else never).id
}

pub fn give_passes(
  editor: TestClient,
  name: Str,
  count: PassCount,
  lasting: Duration = 72h,
  serial_id: Text? = none,
) {
  terms = Terms { serial_id, passes_each: count, expires_at: Clock.now() + lasting, note: "" }
  _ = editor.send(Server.gifts.give(:chosen([reader_id(editor, name)]), terms))
}
