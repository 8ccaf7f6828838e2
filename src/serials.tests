import test_tabs { css }
import server/scenarios
import ./account { joined, signed_in }
import ./helpers { create_serial, give_passes, open_run, publish_tides }
import ./main { play }
import ./library

with scenarios

test "an editor creates a serial, corrects a mistake, and renames it" with test_tabs {
  play(() => {
    tab = signed_in("admin").open_tab("/")
    tab.click("New serial")
    tab.type("Title", "Tides")
    tab.type("Author", "Ines")
    tab.type("Genre", "Mystery")
    tab.type("Hours between free passes", "0")
    tab.click("Create serial")
    expect tab.is_visible("Choose from 1 to 720 hours.")
    tab.type("Hours between free passes", "12")
    tab.click("Create serial")
    expect tab.texts(css("h1")) == ["Tides"]

    tab.click("Edit serial")
    expect tab.value("Hours between free passes") == "12"
    tab.type("Title", "Low Tide")
    tab.click("Save")
    reader = joined("ann").open_tab("/")
    expect reader.texts(css("h3")) == ["Low Tide"] and reader.is_visible("Ines · Mystery")
  })
}

test "one editor's save doesn't undo another's" {
  play(() => {
    editor = signed_in("admin")
    id = create_serial(editor)
    seen = editor.send(Server.serials.details_of(id))
    _ = editor.send(Server.serials.update(id, Edit.of(seen, SerialDetails {
      ..seen,
      title: "Ebb",
    })))

    late = Edit.of(seen, SerialDetails { ..seen, title: "Flow" })
    expect editor.send(Server.serials.update(id, late)) fails e and e.code == "changed_elsewhere"
  })
}

test "a reader isn't offered an editor's buttons, and is refused their calls" with test_tabs {
  play(() => {
    (ann, id) = (joined("ann"), create_serial(signed_in("admin")))
    tab = ann.open_tab("/")
    expect not tab.is_visible("New serial")
    tab.click("Tides")
    expect not tab.is_visible("Edit serial")
    tab.visit("/serials/{id}/edit")
    expect tab.texts(css("h1")) == ["You don't have permission to do that."]
    tab.visit("/new-serial")
    expect tab.texts(css("h1")) == ["Only an editor can create a serial."]

    details = ann.send(Server.library.serial_page(id)).details
    expect ann.send(Server.serials.create(details)) fails e and e.kind is :forbidden
    expect ann.send(Server.serials.update(id, Edit.of(details, details))) fails e
      and e.kind is :forbidden
  })
}

test "an editor sees how many readers have opened each episode, and how" with test_tabs {
  play(() => {
    (editor, ann, bo) = (signed_in("admin"), joined("ann"), joined("bo"))
    (tides, other) = (publish_tides(editor), publish_tides(editor))
    open_run(bo, other, 3, 3)
    tab = editor.open_tab("/serials/{tides}")
    expect tab.is_visible("Nobody has opened an episode yet.")

    give_passes(editor, "ann", 3)
    open_run(ann, tides, 1, 4)
    open_run(bo, tides, 1, 1)
    tab.reload()
    expect tab.texts(css(".legend span")) == ["2 by free pass", "3 by gift pass"]
    expect tab.texts(css(".readership small:last-child")) == ["2", "1", "1", "1", "0"]
    expect tab.attribute(css(".readership li:nth-child(1) .free"), "style")?.contains("100%")
      == true
    expect tab.attribute(css(".readership li:nth-child(2) .gift"), "style")?.contains("50%") == true
  })
}
