import calls { Seen }
import test_server { every_time }
import test_tabs { css }
import server/scenarios { set_disk_fault, wait }
import ../share/episode { Manuscript }
import ./account { joined, signed_in }
import ./helpers {
  change_details, create_serial, give_passes, open_run, publish_tides, reader_id, sample_tides,
  standing,
}
import ./library
import ./main { play }
import ./people { invited }
import ./wallet
import ./writing { ShownDraft }

with scenarios

test "a locked episode's text isn't sent until the reader opens it" with test_tabs {
  play(() => {
    tides = publish_tides(signed_in("admin"))
    tab = joined("ann").open_tab("/serials/{tides}")
    tab.click("Start reading")
    expect tab.is_visible("This episode is locked")
      and not tab.received_text().contains("The text of")
    tab.click("Spend 1 pass")
    expect tab.texts(css(".story p")) == ["The text of Ebb."]

    tab.click("Next: Slack")
    expect tab.is_visible("Your next free pass arrives Mar 9, 2027, 9:00 AM.")
    expect tab.is_visible("This takes 1 pass, and you have none.")
    expect not tab.received_text().contains("The text of Slack")
    tab.visit("/serials/{tides}/episodes/5")
    expect tab.is_visible("It accepts a free pass from Mar 15, 2027, 9:00 AM.")
    expect tab.is_visible("This is the latest episode.")
    tab.click("Previous")
    expect tab.texts(css("h1")) == ["Surge"]
    tab.visit("/serials/{tides}/episodes/6")
    expect tab.is_visible("There's no such episode.")
  })
}

test "a reader's place and text size are kept" with test_tabs {
  play(() => {
    (tides, ann) = (publish_tides(signed_in("admin")), joined("ann"))
    open_run(ann, tides, 2, 2)
    tab = ann.open_tab("/serials/{tides}/episodes/2")
    tab.click("Larger text")
    tab.click("Next: Flood")
    tab.visit("/serials/{tides}")
    tab.click("Continue from episode 2")
    expect tab.texts(css("h1")) == ["Slack"]
    expect tab.attribute(css("article"), "style")?.contains("22px") == true
    expect joined("bo").open_tab("/serials/{tides}").is_visible("Start reading")
  })
}

test "the text's size stops at 28 pixels and at 16, and outlasts a reload" with test_tabs {
  play(() => {
    (tides, ann) = (publish_tides(signed_in("admin")), joined("ann"))
    open_run(ann, tides, 1, 1)
    tab = ann.open_tab("/serials/{tides}/episodes/1")
    for _ in 0..4 { tab.click("Larger text") }
    expect tab.attribute(css("article"), "style")?.contains("28px") == true
    expect tab.is_disabled("Larger text") and tab.is_enabled("Smaller text")

    for _ in 0..6 { tab.click("Smaller text") }
    tab.reload()
    expect tab.attribute(css("article"), "style")?.contains("16px") == true
    expect tab.is_disabled("Smaller text") and tab.is_enabled("Larger text")
  })
}

test "an episode that's never new takes a free pass at once, and has its scene breaks"
    with test_tabs {
  play(() => {
    (editor, ann) = (signed_in("admin"), joined("ann"))
    tides = create_serial(editor)
    change_details(editor, tides, it => { it.new_days = 0 })
    manuscript = Manuscript { title: "Ebb", body: "One.\n***\nTwo.\n---\nThree.\n****" }
    id = editor.send(Server.writing.add_draft(tides, manuscript))
    editor.send(Server.writing.post(tides, Seen.of(ShownDraft { id, manuscript, number: 1 })))

    tab = ann.open_tab("/serials/{tides}")
    expect tab.texts(css(".availability")) == ["Free or gift pass"]
    expect tab.texts(css(".terms")) == [
      "A free pass arrives every 24 hours, and lasts until the next one. The passes that expire soonest are spent first.",
    ]

    tab.click("Ebb")
    expect tab.texts(css(".pass strong")) == ["Free pass"]
    tab.click("Spend 1 pass")
    expect tab.texts(css(".story p")) == ["One.", "Two.", "Three.", "****"]
    expect tab.count(css(".story hr")) == 2
  })
}

test "opening an episode opens only that one, and only for that reader" {
  play(() => {
    (editor, ann, bo) = (signed_in("admin"), joined("ann"), joined("bo"))
    (tides, other) = (publish_tides(editor), publish_tides(editor))
    open_run(ann, tides, 1, 1)
    expect ann.send(Server.reading.text(tides, 1)) == "The text of Ebb."
    expect ann.send(Server.reading.text(tides, 2)) is none
    expect ann.send(Server.reading.text(other, 1)) is none
    expect bo.send(Server.reading.text(tides, 1)) is none
    expect bo.send(Server.reading.set_bookmark(tides, 1)) fails e and e.kind is :forbidden
  })
}

test "an editor reads without passes, until they stop being one" {
  play(() => {
    (admin, (eve, eve_id)) = (signed_in("admin"), invited("eve", :editor))
    tides = publish_tides(admin)
    expect eve.send(Server.reading.text(tides, 5)) == "The text of Wrack."
    admin.send(Server.people.set_role(eve_id, :reader))
    expect eve.send(Server.reading.text(tides, 5)) is none
  })
}

test "a reader who is an editor for a while has just what they had before" {
  play(() => {
    (admin, ann) = (signed_in("admin"), joined("ann"))
    (tides, ann_id) = (publish_tides(admin), reader_id(admin, "ann"))
    give_passes(admin, "ann", 3)
    open_run(ann, tides, 3, 4)
    admin.send(Server.people.set_role(ann_id, :editor))
    expect ann.send(Server.reading.text(tides, 5)) == "The text of Wrack."
    ann.send(Server.reading.set_bookmark(tides, 5))

    admin.send(Server.people.set_role(ann_id, :reader))
    expect standing(ann, tides) == "open [3 4], free 0, gifts 2"
    expect ann.send(Server.reading.text(tides, 5)) is none
    expect ann.send(Server.wallet.history()).map(it => "{it.number} {it.kind}")
      == ["4 Gift", "3 Free"]
  })
}

test "a reader can turn the page while the server's disk is full" with test_tabs {
  play(() => {
    (editor, ann) = (signed_in("admin"), joined("ann"))
    tides = publish_tides(editor)
    give_passes(editor, "ann", 2)
    open_run(ann, tides, 1, 3)
    tab = ann.open_tab("/serials/{tides}/episodes/1")
    set_disk_fault(:full)
    for title in ["Slack", "Flood"] {
      tab.click("Next: {title}")
      wait(1s)
      expect tab.texts(css(".story p")) == ["The text of {title}."]
    }

    // They didn't ask for a save, so no error is left for them.
    wait(2m)
    expect not tab.is_visible("Dismiss")
  })
}

test "whatever delays a bookmark, the story goes on, and the last episode is the one that's kept"
    with test_tabs {
  play(() => {
    (editor, ann) = (signed_in("admin"), joined("ann"))
    tides = publish_tides(editor)
    give_passes(editor, "ann", 2)
    open_run(ann, tides, 1, 3)
    tab = ann.open_tab("/serials/{tides}/episodes/1")
    if each(true, false) {
      tab.set_network(
        each(:lost_request(1), :lost_reply(3), :late_request(20s), :late_reply(20s)),
        only: "/_calls/reading/set_bookmark",
      )
    } else {
      set_disk_fault(each(:full, :slow(5s)))
    }

    for title in ["Slack", "Flood"] {
      tab.click("Next: {title}")
      wait(1s)
      expect tab.texts(css(".story p")) == ["The text of {title}."]
    }

    set_disk_fault(:ok)
    wait(1m)
    expect ann.send(Server.library.serial_page(tides)).bookmark == 3
  })
}

test "a bookmark that arrives after the page has given up on it doesn't replace a later one"
    with test_tabs {
  play(() => {
    (editor, ann) = (signed_in("admin"), joined("ann"))
    tides = publish_tides(editor)
    give_passes(editor, "ann", 2)
    open_run(ann, tides, 1, 3)
    tab = ann.open_tab("/serials/{tides}/episodes/1")
    tab.set_network(:late_request(3m), only: "/_calls/reading/set_bookmark")
    tab.click("Next: Slack")
    tab.set_network(:lost_request(every_time), only: "/_calls/reading/set_bookmark")
    wait(2m)
    expect ann.send(Server.library.serial_page(tides)).bookmark == 1
    tab.set_network(:ok)
    tab.click("Next: Flood")
    wait(2m)
    expect ann.send(Server.library.serial_page(tides)).bookmark == 3
  })
}

test "a reader who reloads after a lost bookmark reads on, and is told of no unsaved change"
    with test_tabs {
  play(() => {
    (editor, ann) = (signed_in("admin"), joined("ann"))
    tides = sample_tides(editor)
    open_run(ann, tides, 3, 3)
    title = each("Flood", "Ebb")
    tab = ann.open_tab("/serials/{tides}")
    tab.set_network(:lost_request(every_time), only: "/_calls/reading/set_bookmark")
    tab.click(title)
    tab.reload()
    for _ in 0..2 {
      expect tab.texts(css(".story p")) == ["The text of {title}."]
      expect not tab.screen().contains("saved")
      wait(1m)
    }
  })
}

// The faults hit whatever the page writes, so this covers any save that's added to these screens.
test "someone who only reads is never asked or told about saving, whatever fails" with test_tabs {
  set_time_limit(2m)
  play(() => {
    (editor, ann) = (signed_in("admin"), joined("ann"))
    tides = sample_tides(editor)
    open_run(ann, tides, 3, 3)
    tab = ann.open_tab("/")
    if each(true, false) {
      tab.set_network(
        each(:lost_request(every_time), :lost_reply(every_time), :late_request(1m), :late_reply(1m))
      )
    } else {
      set_disk_fault(each(:full, :slow(5s)))
    }

    for control in ["Passes", "Library", "Tides", each("Ebb", "Flood")] { tab.click(control) }
    if each(true, false) { tab.reload() } else { tab.click("Library") }
    for pause in [0s, 15s, 1m] {
      wait(pause)
      expect tab.browser_messages() == [] and not tab.is_visible("Dismiss")
    }
  })
}
