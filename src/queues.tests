import calls { Seen }
import test_tabs { css }
import server/scenarios { wait }
import ./account { joined, signed_in }
import ./helpers {
  arrivals, create_serial, queue_tides, queued, set_schedule, skip_to, write_draft,
}
import ./main { play }
import ./writing

with scenarios

test "an editor sees the number and slot that each queued draft would get" {
  play(() => {
    editor = signed_in("admin")
    tides = queue_tides(editor)
    expect queued(editor, tides.id)
      == ["6 Anchor 03-11 23:00", "7 Buoy 03-15 22:00", "8 Cove 03-18 22:00"]
    set_schedule(editor, tides.id, none)
    expect queued(editor, tides.id) == ["6 Anchor waits", "7 Buoy waits", "8 Cove waits"]
  })
}

test "drafts move up and down, and one that's taken out joins again at the end" {
  play(() => {
    editor = signed_in("admin")
    tides = queue_tides(editor)
    for (call, order) in [
      (Server.queues.move(tides.id, tides.cove.id, tides.anchor.id), "Cove Anchor Buoy"),
      (Server.queues.move(tides.id, tides.cove.id, tides.buoy.id), "Anchor Cove Buoy"),
      (Server.queues.move(tides.id, tides.anchor.id, none), "Cove Buoy Anchor"),
      (Server.queues.take_out(tides.id, tides.buoy.id), "Cove Anchor"),
      (Server.queues.take_out(tides.id, tides.buoy.id), "Cove Anchor"),
      (Server.queues.add(tides.id, tides.buoy.id), "Cove Anchor Buoy"),
      (Server.writing.delete_draft(tides.id, Seen.of(tides.anchor)), "Cove Buoy"),
      (Server.writing.post(tides.id, Seen.of(tides.cove)), "Buoy"),
    ] {
      editor.send(call)
      expect editor.send(Server.queues.of_serial(tides.id)).drafts.map(it => it.title).join(" ")
        == order
    }

    expect queued(editor, tides.id) == ["7 Buoy 03-11 23:00"]
  })
}

test "a move is refused if either draft has left the queue" {
  play(() => {
    editor = signed_in("admin")
    tides = queue_tides(editor)
    editor.send(Server.queues.take_out(tides.id, tides.buoy.id))
    expect editor.send(Server.queues.move(tides.id, tides.buoy.id, none)) fails e
      and e.message == "That draft is no longer in the queue."
    expect editor.send(Server.queues.move(tides.id, tides.cove.id, tides.buoy.id)) fails e
      and e.message.starts_with("The queue has changed")
    expect queued(editor, tides.id) == ["6 Anchor 03-11 23:00", "7 Cove 03-15 22:00"]
  })
}

test "a draft is queued once, for its own serial, and only by an editor" {
  play(() => {
    (editor, ann) = (signed_in("admin"), joined("ann"))
    tides = queue_tides(editor)
    editor.send(Server.queues.add(tides.id, tides.anchor.id))
    stray = write_draft(editor, create_serial(editor, "Other"), "Stray")
    expect editor.send(Server.queues.add(tides.id, stray.id)) fails e and e.kind is :not_found

    expect ann.send(Server.queues.of_serial(tides.id)) fails e and e.kind is :forbidden
    for call in [
      Server.queues.add(tides.id, write_draft(editor, tides.id, "Dune").id),
      Server.queues.move(tides.id, tides.anchor.id, none),
      Server.queues.take_out(tides.id, tides.anchor.id),
    ] {
      expect ann.send(call) fails e and e.kind is :forbidden
    }

    expect queued(editor, tides.id)
      == ["6 Anchor 03-11 23:00", "7 Buoy 03-15 22:00", "8 Cove 03-18 22:00"]
  })
}

// ## Through the page

test "an editor queues drafts, moves them and takes them out" with test_tabs {
  play(() => {
    editor = signed_in("admin")
    tides = queue_tides(editor)
    _ = write_draft(editor, tides.id, "Dune")
    tab = editor.open_tab("/serials/{tides.id}")
    expect tab.texts(css(".queue > p"))
      == ["Every Monday and Thursday at 6:00 PM in America/New_York. Slots are shown in your time."]
    expect tab.texts(css(".queued")) == [
      "6 Anchor Thursday, March 11, 2027 at 11:00 PM",
      "7 Buoy Monday, March 15, 2027 at 10:00 PM",
      "8 Cove Thursday, March 18, 2027 at 10:00 PM",
    ]
    expect tab.texts(css(".drafts a")) == ["Dune"]
    expect tab.is_disabled("Move Anchor up") and tab.is_disabled("Move Cove down")

    for (control, order) in [
      ("Move Anchor down", "Buoy Anchor Cove"),
      ("Move Anchor down", "Buoy Cove Anchor"),
      ("Move Cove up", "Cove Buoy Anchor"),
      ("Take Buoy out of the queue", "Cove Anchor"),
      ("Add to queue: Dune", "Cove Anchor Dune"),
    ] {
      tab.click(control)
      expect tab.texts(css(".queued a")).join(" ") == order
    }

    for control in ["Buoy", "Add to queue", "Buoy"] { tab.click(control) }
    expect tab.texts(css(".alert"))
      == ["This is queued as episode 9. What's saved by Mar 22, 2027, 10:00 PM is posted then."]
  })
}

test "a draft can be moved by its handle" with test_tabs {
  play(() => {
    editor = signed_in("admin")
    tab = editor.open_tab("/serials/{queue_tides(editor).id}")
    tab.press_in("Move Cove", "space")
    for key in ["up", "up", "space"] { tab.press(key) }
    expect tab.texts(css(".queued a")) == ["Cove", "Anchor", "Buoy"]
  })
}

test "the queue says when it has no schedule, or is empty" with test_tabs {
  play(() => {
    editor = signed_in("admin")
    tides = queue_tides(editor)
    set_schedule(editor, tides.id, none)
    tab = editor.open_tab("/serials/{tides.id}")
    expect tab.is_visible("The queue is waiting, since this serial has no schedule.")
    expect tab.texts(css(".queued"))[0] == "6 Anchor No slot yet"
    set_schedule(editor, tides.id, helpers.twice_weekly)
    skip_to("03-19 12:00:00")
    wait(5s)
    expect tab.is_visible("Nothing is queued, so slots will pass without an episode.")
  })
}

test "an editor whose take-out arrives just after the slot is told so" with test_tabs {
  play(() => {
    editor = signed_in("admin")
    tides = queue_tides(editor)
    skip_to("03-11 22:58:00")
    tab = editor.open_tab("/serials/{tides.id}")
    wait(119s)
    tab.set_network(:late_request(3s), only: "/_calls/queues/take_out")
    tab.click("Take Anchor out of the queue")
    wait(5s)
    expect tab.screen().contains("That draft has been posted or deleted.")
    expect arrivals(editor, tides.id) == ["6 Anchor 03-11 23:00, free 03-18 23:00"]
    expect queued(editor, tides.id) == ["7 Buoy 03-15 22:00", "8 Cove 03-18 22:00"]
  })
}

test "an editor who is still typing at the slot keeps their writing" with test_tabs {
  play(() => {
    editor = signed_in("admin")
    tides = queue_tides(editor)
    skip_to("03-11 22:59:59")
    tab = editor.open_tab("/serials/{tides.id}/drafts/{tides.anchor.id}/edit")
    tab.type("Text", "A better ending.")
    if each(false, true) {
      tab.set_network(:late_request(4s), only: "/_calls/writing/change_draft")
      tab.click("Save and preview")
    }

    wait(8s)
    for _ in 0..2 {
      expect tab.screen().contains("That draft has been posted or deleted.")
      expect tab.screen().contains("A better ending.")
      tab.reload()
    }

    expect editor.send(Server.writing.posted(tides.id, 6)) == tides.anchor.manuscript
  })
}
