// What the scenes share.
import server/scenarios { TestClient }
import ../share/serial { SerialDetails, Title }
import ./serials

// Its free passes come every 24 hours, and its episodes are new for 7 days. Returns its id.
pub fn create_serial(editor: TestClient, title: Title = "Tides") -> Text {
  editor.send(Server.serials.create(SerialDetails { title, author: "Ines", blurb: "" }))
}
