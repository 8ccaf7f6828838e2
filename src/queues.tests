import calls { Seen }
import server/scenarios
import ./account { joined, signed_in }
import ./helpers { create_serial, queue_tides, queued, set_schedule, write_draft }
import ./main { play }
import ./writing

with scenarios

test "an editor sees the number and slot that each queued draft would get" {
  play(() => {
    editor = signed_in("admin")
    tides = queue_tides(editor)
    expect queued(editor, tides.id)
      == ["6 Anchor 03-11 23:00", "7 Buoy 03-15 22:00", "8 Cove 03-18 22:00"]
    set_schedule(editor, tides.id, none)
    expect queued(editor, tides.id) == ["6 Anchor waits", "7 Buoy waits", "8 Cove waits"]
  })
}

test "drafts move up and down, and one that's taken out joins again at the end" {
  play(() => {
    editor = signed_in("admin")
    tides = queue_tides(editor)
    for (call, order) in [
      (Server.queues.move(tides.id, tides.cove.id, tides.anchor.id), "Cove Anchor Buoy"),
      (Server.queues.move(tides.id, tides.cove.id, tides.buoy.id), "Anchor Cove Buoy"),
      (Server.queues.move(tides.id, tides.anchor.id, none), "Cove Buoy Anchor"),
      (Server.queues.take_out(tides.id, tides.buoy.id), "Cove Anchor"),
      (Server.queues.take_out(tides.id, tides.buoy.id), "Cove Anchor"),
      (Server.queues.add(tides.id, tides.buoy.id), "Cove Anchor Buoy"),
      (Server.writing.delete_draft(tides.id, Seen.of(tides.anchor)), "Cove Buoy"),
      (Server.writing.post(tides.id, Seen.of(tides.cove)), "Buoy"),
    ] {
      editor.send(call)
      expect editor.send(Server.queues.of_serial(tides.id)).drafts.map(it => it.title).join(" ")
        == order
    }

    expect queued(editor, tides.id) == ["7 Buoy 03-11 23:00"]
  })
}

test "a move is refused if either draft has left the queue" {
  play(() => {
    editor = signed_in("admin")
    tides = queue_tides(editor)
    editor.send(Server.queues.take_out(tides.id, tides.buoy.id))
    expect editor.send(Server.queues.move(tides.id, tides.buoy.id, none)) fails e
      and e.message == "That draft is no longer in the queue."
    expect editor.send(Server.queues.move(tides.id, tides.cove.id, tides.buoy.id)) fails e
      and e.message.starts_with("The queue has changed")
    expect queued(editor, tides.id) == ["6 Anchor 03-11 23:00", "7 Cove 03-15 22:00"]
  })
}

test "a draft is queued once, for its own serial, and only by an editor" {
  play(() => {
    (editor, ann) = (signed_in("admin"), joined("ann"))
    tides = queue_tides(editor)
    editor.send(Server.queues.add(tides.id, tides.anchor.id))
    stray = write_draft(editor, create_serial(editor, "Other"), "Stray")
    expect editor.send(Server.queues.add(tides.id, stray.id)) fails e and e.kind is :not_found

    expect ann.send(Server.queues.of_serial(tides.id)) fails e and e.kind is :forbidden
    for call in [
      Server.queues.add(tides.id, write_draft(editor, tides.id, "Dune").id),
      Server.queues.move(tides.id, tides.anchor.id, none),
      Server.queues.take_out(tides.id, tides.anchor.id),
    ] {
      expect ann.send(call) fails e and e.kind is :forbidden
    }

    expect queued(editor, tides.id)
      == ["6 Anchor 03-11 23:00", "7 Buoy 03-15 22:00", "8 Cove 03-18 22:00"]
  })
}
