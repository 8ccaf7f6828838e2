// What happens around the moment of a slot: editors act, the server fails, or its clock goes back.
// The job takes a moment to notice `skip_to`, so a call straight after one gets there first.
import calls { Edit, ExportCall, Seen }
import tasks
import server/scenarios { kill, set_disk_fault, start, wait }
import ../share/episode { Manuscript }
import ../share/schedule { Schedule }
import ./account { signed_in }
import ./helpers {
  QueuedTides, anchor_as_6, arrivals, buoy_as_7, details_change, queue_tides, queued, set_schedule,
  skip_to, twice_weekly,
}
import ./main { play }
import ./queues
import ./reading
import ./writing

with scenarios

const rest_of_queue: List<Text> = ["7 Buoy 03-15 22:00", "8 Cove 03-18 22:00"]

fn rewriting(tides: QueuedTides) -> ExportCall<Manuscript> {
  change = Edit.of(tides.anchor.manuscript, Manuscript { title: "Anchor", body: "Rewritten." })
  Server.writing.change_draft(tides.id, tides.anchor.id, change)
}

test "just after its slot, a draft can't be taken out, moved, changed, deleted, posted or queued" {
  play(() => {
    editor = signed_in("admin")
    tides = queue_tides(editor)
    skip_to("03-11 23:00:00")
    for _ in 0..2 {
      for reply in [
        editor.post_call(Server.queues.take_out(tides.id, tides.anchor.id)),
        editor.post_call(Server.queues.move(tides.id, tides.anchor.id, none)),
        editor.post_call(rewriting(tides)),
        editor.post_call(Server.writing.delete_draft(tides.id, Seen.of(tides.anchor))),
        editor.post_call(Server.writing.post(tides.id, Seen.of(tides.anchor))),
        editor.post_call(Server.queues.add(tides.id, tides.anchor.id)),
      ] {
        expect reply.text_at("message") == "That draft has been posted or deleted."
      }

      wait(5s)
    }

    expect arrivals(editor, tides.id) == [anchor_as_6] and queued(editor, tides.id) == rest_of_queue
  })
}

test "a draft that's taken out a second before its slot leaves it to the next" {
  play(() => {
    editor = signed_in("admin")
    tides = queue_tides(editor)
    skip_to("03-11 22:59:59")
    editor.send(Server.queues.take_out(tides.id, tides.anchor.id))
    wait(6s)
    expect arrivals(editor, tides.id) == ["6 Buoy 03-11 23:00, free 03-18 23:00"]
    expect queued(editor, tides.id) == ["7 Cove 03-15 22:00"]
    expect editor.send(Server.writing.draft(tides.id, tides.anchor.id)).manuscript
      == tides.anchor.manuscript
  })
}

test "an edit that gets in ahead of the job doesn't affect the slots that have passed" {
  play(() => {
    editor = signed_in("admin")
    tides = queue_tides(editor)
    shortening = details_change(editor, tides.id, it => { it.new_days = 0 })
    skip_to("03-16 12:00:00")
    expect arrivals(editor, tides.id) == []
    match each(0..4) {
      0 => set_schedule(editor, tides.id, none)
      1 => set_schedule(editor, tides.id, Schedule { ..twice_weekly, weekdays: [:friday] })
      2 => _ = editor.send(shortening)
      else => editor.send(Server.writing.post(tides.id, Seen.of(writing.ShownDraft {
        ..tides.cove,
        number: 8,
      })))
    }

    expect arrivals(editor, tides.id)[..2] == [anchor_as_6, buoy_as_7]
  })
}

test "a rewrite and a take-out race the slot, and each counts just if it was accepted" {
  play(() => {
    editor = signed_in("admin")
    tides = queue_tides(editor)
    skip_to("03-11 22:59:57")
    wait(3s - each(0ms, 1ms, 3ms, 50ms))
    simulate(only: [], () => {
      (rewrite, take_out) = tasks.all(
        () => editor.post_call(rewriting(tides)).status(),
        () => editor.post_call(Server.queues.take_out(tides.id, tides.anchor.id)).status(),
      )

      wait(5s)
      expect rewrite is 200 | 404 and take_out is 200 | 404
      text = if take_out == 200 {
        "The text of Buoy."
      } else if rewrite == 200 {
        "Rewritten."
      } else {
        "The text of Anchor."
      }

      expect arrivals(editor, tides.id).size == 1
      expect editor.send(Server.reading.text(tides.id, 6)) == text
    })
  })
}

test "each slot posts once, even if the server crashes or its disk fails" {
  play(() => {
    editor = signed_in("admin")
    tides = queue_tides(editor)
    simulate(() => {
      skip_to("03-16 12:00:00")
      wait(3s)
    })

    wait(2m)
    expect arrivals(editor, tides.id) == [anchor_as_6, buoy_as_7]
    expect editor.send(Server.reading.text(tides.id, 7)) == "The text of Buoy."
    expect queued(editor, tides.id) == ["8 Cove 03-18 22:00"]
  })
}

test "a slot that met a full disk is posted once there's room" {
  play(() => {
    editor = signed_in("admin")
    tides = queue_tides(editor)
    set_disk_fault(:full)
    skip_to("03-11 22:59:57")
    wait(1m)
    expect arrivals(editor, tides.id) == []
    set_disk_fault(:ok)
    wait(2m)
    expect arrivals(editor, tides.id) == [anchor_as_6] and queued(editor, tides.id) == rest_of_queue
  })
}

test "a clock that's set back doesn't bring a slot round again" {
  play(() => {
    editor = signed_in("admin")
    tides = queue_tides(editor)
    skip_to("03-11 23:00:00")
    wait(5s)
    kill()
    skip_to("03-11 22:00:00")
    start([])
    for schedule in [none, some(twice_weekly)] { set_schedule(editor, tides.id, schedule) }
    skip_to("03-11 23:00:00")
    wait(5s)
    expect arrivals(editor, tides.id) == [anchor_as_6] and queued(editor, tides.id) == rest_of_queue
  })
}
