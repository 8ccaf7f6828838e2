import calls { Edit, Seen }
import time
import server/scenarios { TestClient, kill, power_loss, start, wait }
import ../share/schedule { Schedule }
import ./account { joined, signed_in }
import ./helpers {
  anchor_as_6, arrivals, buoy_as_7, change_details, give_passes, plan_for, queue_draft, queue_tides,
  queued, set_schedule, skip_to, twice_weekly,
}
import ./library
import ./main { play }
import ./people { invited }
import ./queues
import ./reading
import ./runs
import ./writing

with scenarios

// Nothing arrives until the slot, and this episode does within five seconds of it.
fn expect_arrival(client: TestClient, serial_id: Str, episode: Str, slot: Str) {
  earlier = arrivals(client, serial_id)
  scenarios.move_clock(helpers.utc("{slot}:00") - 4s - Clock.now())
  wait(3900ms)
  expect arrivals(client, serial_id) == earlier
  wait(5s)
  expect arrivals(client, serial_id)[earlier.size..].map(it => Text(it.cut(',').0))
    == ["{episode} {slot}"]
}

test "a slot posts the draft as last saved, without its editor, and spoils no preview" {
  play(() => {
    (admin, ann, (editor, editor_id)) = (signed_in("admin"), joined("ann"), invited("eve", :editor))
    tides = queue_tides(editor)
    skip_to("03-10 12:00:00")
    give_passes(editor, "ann", 3)
    rewriting = Edit.of(tides.anchor.manuscript, Manuscript { title: "Anchor", body: "Rewritten." })
    _ = editor.send(Server.writing.change_draft(tides.id, tides.anchor.id, rewriting))
    change_details(editor, tides.id, it => { it.new_days = 3 })
    admin.send(Server.people.set_disabled(editor_id, true))

    skip_to("03-11 22:59:59")
    earlier = ann.send(Server.library.serial_page(tides.id)).episodes
    plan = plan_for(ann, tides.id, 4, 5)
    wait(6s)
    expect arrivals(ann, tides.id) == ["6 Anchor 03-11 23:00, free 03-14 23:00"]
    expect admin.send(Server.reading.text(tides.id, 6)) == "Rewritten."
    expect ann.send(Server.library.serial_page(tides.id)).episodes[..5] == earlier
    ann.send(Server.runs.confirm(Seen.of(plan)))

    expect ann.send(Server.reading.text(tides.id, 6)) is none
    helpers.open_run(ann, tides.id, 6, 6)
    expect ann.send(Server.reading.text(tides.id, 6)) == "Rewritten."
  })
}

test "a server that was down posts what each missed slot would have, once" {
  play(() => {
    editor = signed_in("admin")
    tides = queue_tides(editor)
    kill()
    skip_to("03-16 12:00:00")
    for _ in 0..2 {
      start([])
      wait(1s)
      expect arrivals(editor, tides.id) == [anchor_as_6, buoy_as_7]
      expect queued(editor, tides.id) == ["8 Cove 03-18 22:00"]
      power_loss()
    }

    start([])
    expect_arrival(editor, tides.id, "8 Cove", "03-18 22:00")
  })
}

test "posting by hand uses no slot, and an empty slot is never made up" {
  play(() => {
    editor = signed_in("admin")
    tides = queue_tides(editor)
    skip_to("03-10 12:00:00")
    editor.send(Server.writing.post(tides.id, Seen.of(tides.buoy)))
    expect arrivals(editor, tides.id) is [only] and only.starts_with("6 Buoy 03-10 12:00")
    editor.send(Server.queues.move(tides.id, tides.cove.id, tides.anchor.id))
    expect_arrival(editor, tides.id, "7 Cove", "03-11 23:00")
    expect_arrival(editor, tides.id, "8 Anchor", "03-15 22:00")
    skip_to("03-18 22:01:00")
    _ = queue_draft(editor, tides.id, "Dune")
    expect_arrival(editor, tides.id, "9 Dune", "03-22 22:00")
  })
}

test "a break, or a time with no schedule, puts the queue off" {
  play(() => {
    editor = signed_in("admin")
    tides = queue_tides(editor)
    skip_to("03-12 12:00:00")
    if each(true, false) {
      set_schedule(editor, tides.id, Schedule {
        ..twice_weekly,
        not_before: time.Date.of(2027, 3, 25),
      })
    } else {
      set_schedule(editor, tides.id, none)
      skip_to("03-23 12:00:00")
      set_schedule(editor, tides.id, twice_weekly)
    }

    expect arrivals(editor, tides.id) == [anchor_as_6]
    expect queued(editor, tides.id) == ["7 Buoy 03-25 22:00", "8 Cove 03-29 22:00"]
    expect_arrival(editor, tides.id, "7 Buoy", "03-25 22:00")
  })
}

test "moving a schedule to later on a day whose slot has passed gives that day a second slot" {
  play(() => {
    editor = signed_in("admin")
    tides = queue_tides(editor)
    expect_arrival(editor, tides.id, "6 Anchor", "03-11 23:00")
    skip_to("03-11 23:30:00")
    set_schedule(editor, tides.id, Schedule {
      ..twice_weekly,
      time_of_day: time.TimeOfDay.parse("20:00") else never,
    })

    expect_arrival(editor, tides.id, "7 Buoy", "03-12 01:00")
    expect arrivals(editor, tides.id) == [anchor_as_6, "7 Buoy 03-12 01:00, free 03-19 01:00"]
    expect queued(editor, tides.id) == ["8 Cove 03-16 00:00"]
  })
}

fn sundays_at(clock: Str) -> Schedule {
  Schedule {
    ..twice_weekly,
    weekdays: [:sunday],
    time_of_day: time.TimeOfDay.parse(clock) else never,
  }
}

test "a draft is posted as the clocks jump over its time" {
  play(() => {
    editor = signed_in("admin")
    tides = queue_tides(editor)
    set_schedule(editor, tides.id, sundays_at("02:30"))
    expect_arrival(editor, tides.id, "6 Anchor", "03-14 07:00")
    expect_arrival(editor, tides.id, "7 Buoy", "03-21 06:30")
  })
}

test "a time that the clocks repeat posts one draft" {
  play(() => {
    var editor = signed_in("admin")
    tides = queue_tides(editor)
    set_schedule(editor, tides.id, Schedule {
      ..sundays_at("01:30"),
      not_before: time.Date.of(2027, 11, 7),
    })

    skip_to("11-06 12:00:00")
    editor = signed_in("admin")
    expect_arrival(editor, tides.id, "6 Anchor", "11-07 05:30")
    expect_arrival(editor, tides.id, "7 Buoy", "11-14 06:30")
  })
}
