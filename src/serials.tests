import test_tabs { css }
import server/scenarios
import ./account { joined, signed_in }
import ./helpers { create_serial }
import ./main { play }
import ./library

with scenarios

test "an editor creates a serial, corrects a mistake, and renames it" with test_tabs {
  play(() => {
    tab = signed_in("admin").open_tab("/")
    tab.click("New serial")
    tab.type("Title", "Tides")
    tab.type("Author", "Ines")
    tab.type("Genre", "Mystery")
    tab.type("Hours between free passes", "0")
    tab.click("Create serial")
    expect tab.is_visible("Choose from 1 to 720 hours.")
    tab.type("Hours between free passes", "12")
    tab.click("Create serial")
    expect tab.texts(css("h1")) == ["Tides"]

    tab.click("Edit serial")
    expect tab.value("Hours between free passes") == "12"
    tab.type("Title", "Low Tide")
    tab.click("Save")
    reader = joined("ann").open_tab("/")
    expect reader.texts(css("h3")) == ["Low Tide"] and reader.is_visible("Ines · Mystery")
  })
}

test "one editor's save doesn't undo another's" {
  play(() => {
    editor = signed_in("admin")
    id = create_serial(editor)
    seen = editor.send(Server.serials.details_of(id))
    _ = editor.send(Server.serials.update(id, Edit.of(seen, SerialDetails {
      ..seen,
      title: "Ebb",
    })))

    late = Edit.of(seen, SerialDetails { ..seen, title: "Flow" })
    expect editor.send(Server.serials.update(id, late)) fails e and e.code == "changed_elsewhere"
  })
}

test "a reader isn't offered an editor's buttons, and is refused their calls" with test_tabs {
  play(() => {
    (ann, id) = (joined("ann"), create_serial(signed_in("admin")))
    tab = ann.open_tab("/")
    expect not tab.is_visible("New serial")
    tab.click("Tides")
    expect not tab.is_visible("Edit serial")
    tab.visit("/serials/{id}/edit")
    expect tab.texts(css("h1")) == ["You don't have permission to do that."]

    details = ann.send(Server.library.serial_page(id)).details
    expect ann.send(Server.serials.create(details)) fails e and e.kind is :forbidden
    expect ann.send(Server.serials.update(id, Edit.of(details, details))) fails e
      and e.kind is :forbidden
  })
}
