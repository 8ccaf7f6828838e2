import server/scenarios { kill, start }
import ./account { joined, signed_in }
import ./helpers { create_serial, set_schedule, twice_weekly, utc }
import ./main { play }

with scenarios

test "an editor previews, sets and removes one serial's schedule" {
  play(() => {
    editor = signed_in("admin")
    (tides, other) = (create_serial(editor), create_serial(editor, "Other"))
    expect editor.send(Server.schedules.next_slot(twice_weekly)) == utc("03-01 23:00:00")
    set_schedule(editor, tides, twice_weekly)
    kill()
    start([])
    expect editor.send(Server.schedules.of_serial(tides)) == twice_weekly
    expect editor.send(Server.schedules.of_serial(other)) is none
    set_schedule(editor, tides, none)
    expect editor.send(Server.schedules.of_serial(tides)) is none
  })
}

test "the schedule stays if a change has no weekday or zone, is out of date or is a reader's" {
  play(() => {
    (editor, ann) = (signed_in("admin"), joined("ann"))
    tides = create_serial(editor)
    set_schedule(editor, tides, twice_weekly)
    expect set_schedule(editor, tides, Schedule { ..twice_weekly, zone: "Mars/Olympus" }) fails e
      and e.field == "zone"

    fridays = some(Schedule { ..twice_weekly, weekdays: [:friday] })
    expect editor.send(Server.schedules.set(tides, Edit.of(none, fridays))) fails e
      and e.code == "changed_elsewhere"
    changing = Server.schedules.set(tides, Edit.of(some(twice_weekly), fridays))
    expect ann.send(changing) fails e and e.kind is :forbidden

    dayless = editor.new_call(changing).body.replace(`["friday"]`, "[]")
    refusal = editor.post("/_calls/schedules/set", dayless)
    expect refusal.status() == 400 and refusal.text_at("field") == "change.now.weekdays"
    expect editor.send(Server.schedules.of_serial(tides)) == twice_weekly
  })
}
