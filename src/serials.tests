import bytes
import test_tabs { css }
import server/scenarios
import ../share/serial { CoverColor, Genre }
import ./account { joined, signed_in }
import ./helpers { create_serial, details_change, give_passes, open_run, publish_tides, set_sample }
import ./main { play }
import ./library

with scenarios

test "an editor creates a serial, corrects a mistake, and renames it" with test_tabs {
  play(() => {
    tab = signed_in("admin").open_tab("/")
    tab.click("New serial")
    tab.type("Title", "Tides")
    tab.type("Author", "Ines")
    tab.type("Genre", "Mystery")
    tab.type("Hours between free passes", "0")
    tab.click("Create serial")
    expect tab.is_visible("Choose from 1 to 720 hours.")
    tab.type("Hours between free passes", "12")
    tab.click("Create serial")
    expect tab.texts(css("h1")) == ["Tides"]

    tab.click("Edit serial")
    expect tab.value("Hours between free passes") == "12"
    tab.type("Title", "Low Tide")
    tab.click("Save")
    reader = joined("ann").open_tab("/")
    expect reader.texts(css("h3")) == ["Low Tide"] and reader.is_visible("Ines · Mystery")
  })
}

test "one editor's save doesn't undo another's" {
  play(() => {
    editor = signed_in("admin")
    id = create_serial(editor)
    seen = editor.send(Server.serials.details_of(id))
    _ = editor.send(Server.serials.update(id, Edit.of(seen, SerialDetails {
      ..seen,
      title: "Ebb",
    })))

    late = Edit.of(seen, SerialDetails { ..seen, title: "Flow" })
    expect editor.send(Server.serials.update(id, late)) fails e and e.code == "changed_elsewhere"
  })
}

test "a reader isn't offered an editor's buttons, and is refused their calls" with test_tabs {
  play(() => {
    (ann, id) = (joined("ann"), create_serial(signed_in("admin")))
    tab = ann.open_tab("/")
    expect not tab.is_visible("New serial")
    tab.click("Tides")
    expect not tab.is_visible("Edit serial")
    tab.visit("/serials/{id}/edit")
    expect tab.texts(css("h1")) == ["You don't have permission to do that."]
    tab.visit("/new-serial")
    expect tab.texts(css("h1")) == ["Only an editor can create a serial."]

    details = ann.send(Server.library.serial_page(id)).details
    expect ann.send(Server.serials.create(details)) fails e and e.kind is :forbidden
    expect ann.send(Server.serials.update(id, Edit.of(details, details))) fails e
      and e.kind is :forbidden
  })
}

test "an editor sees how many readers have opened each episode, and how" with test_tabs {
  play(() => {
    (editor, ann, bo) = (signed_in("admin"), joined("ann"), joined("bo"))
    (tides, other) = (publish_tides(editor), publish_tides(editor))
    open_run(bo, other, 3, 3)
    tab = editor.open_tab("/serials/{tides}")
    expect tab.is_visible("Nobody has opened an episode with a pass yet.")

    give_passes(editor, "ann", 3)
    open_run(ann, tides, 1, 4)
    open_run(bo, tides, 1, 1)
    tab.reload()
    expect tab.texts(css(".legend span")) == ["2 by free pass", "3 by gift pass"]
    expect tab.texts(css(".readership small:last-child")) == ["2", "1", "1", "1", "0"]
    expect tab.attribute(css(".readership li:nth-child(1) .free"), "style")?.contains("100%")
      == true
    expect tab.attribute(css(".readership li:nth-child(2) .gift"), "style")?.contains("50%") == true
  })
}

// ## Samples

test "a sample begins at 0, and can be more than has been posted" with test_tabs {
  play(() => {
    tab = signed_in("admin").open_tab("/new-serial")
    tab.type("Title", "Tides")
    tab.type("Author", "Ines")
    tab.click("Create serial")
    for (saved, typed) in [("0", "10"), ("10", "0"), ("0", "3")] {
      tab.click("Edit serial")
      expect tab.value("Sample episodes") == saved
      tab.type("Sample episodes", typed)
      tab.click("Save")
    }
  })
}

test "a sample that isn't a whole number from 0 to 10 is refused at its field" with test_tabs {
  play(() => {
    editor = signed_in("admin")
    tides = create_serial(editor)
    set_sample(editor, tides, 2)
    typed = each("-1", "11", "1.5")
    tab = editor.open_tab("/serials/{tides}/edit")
    tab.type("Sample episodes", typed)
    tab.click("Save")
    expect tab.attribute("Sample episodes", "aria-invalid") == "true"
    expect tab.is_visible(
      if typed == "1.5" { "Enter a whole number." } else { "Choose from 0 to 10 episodes." }
    )

    // The server doesn't rely on the form.
    fields = `"title": "Tides", "author": "Ines", "blurb": "", "sample"`
    change = "\{\"was\": \{{fields}: 2}, \"now\": \{{fields}: {typed}}}"
    reply = editor.post("/_calls/serials/update", "\{\"id\": \"{tides}\", \"change\": {change}}")
    expect reply.status() == 400 and reply.body.contains("sample")
    expect editor.send(Server.serials.details_of(tides)).sample == 2
  })
}

test "a reader can't change a sample" {
  play(() => {
    (editor, ann) = (signed_in("admin"), joined("ann"))
    tides = create_serial(editor)
    set_sample(editor, tides, 2)
    raising = details_change(editor, tides, it => { it.sample = 5 })
    expect ann.send(raising) fails e and e.kind is :forbidden
    expect editor.send(Server.serials.details_of(tides)).sample == 2
  })
}

// A serial's row, as it was saved before there were samples.
data OldDetails {
  title: Text,
  author: Text,
  blurb: Text,
  genre: Genre,
  color: CoverColor,
  wait_hours: Int,
  new_days: Int,
}

data OldSerial { details: OldDetails, created_at: Moment }

test "a serial that was saved before there were samples has a sample of 0" {
  details = OldDetails {
    title: "Tides",
    author: "Ines",
    blurb: "",
    genre: :mystery,
    color: :sea,
    wait_hours: 12,
    new_days: 3,
  }

  var saved = List<u8>()
  bytes.write_row(OldSerial { details, created_at: Moment.epoch() }, edit saved)
  expect bytes.read_row<Serial>(saved)?.details
    is some(SerialDetails { wait_hours: 12, new_days: 3, sample: 0, .. })
}
