import server/scenarios { served_routes }
import ./account { joined }
import ./main { play }

const proofs: Str = embed "privacy.stet"

// These are about accounts, or are Stet's own.
const exempt: [Str] = [
  "account/change_password", "account/is_admin", "account/is_editor", "account/join",
  "account/sign_in", "reset/send_link", "reset/set_password", "live", "session", "sign_out",
]

test "each export is in the proofs, or else is refused to a reader" with scenarios {
  play(() => {
    ann = joined("ann")
    var missing = List<Text>()
    for (_, path) in served_routes() {
      name = path.strip_prefix("/_calls/") else continue
      if exempt.has(name) or proofs.contains("=> {name.replace("/", ".")}(") { continue }
      if ann.post(path, "\{}").status() != 403 { missing.push(name) }
    }

    expect missing == []
  })
}
