import test_tabs { css }
import time
import server/scenarios { kill, start }
import ./account { joined, signed_in }
import ./helpers { create_serial, open_admin_tab, set_schedule, skip_to, twice_weekly, utc }
import ./main { play }

with scenarios

test "an editor previews, sets and removes one serial's schedule" {
  play(() => {
    editor = signed_in("admin")
    (tides, other) = (create_serial(editor), create_serial(editor, "Other"))
    expect editor.send(Server.schedules.next_slot(twice_weekly)) == utc("03-01 23:00:00")
    set_schedule(editor, tides, twice_weekly)
    kill()
    start([])
    expect editor.send(Server.schedules.of_serial(tides)) == twice_weekly
    expect editor.send(Server.schedules.of_serial(other)) is none
    set_schedule(editor, tides, none)
    expect editor.send(Server.schedules.of_serial(tides)) is none
  })
}

test "the schedule stays if a change has no weekday or zone, is out of date or is a reader's" {
  play(() => {
    (editor, ann) = (signed_in("admin"), joined("ann"))
    tides = create_serial(editor)
    set_schedule(editor, tides, twice_weekly)
    expect set_schedule(editor, tides, Schedule { ..twice_weekly, zone: "Mars/Olympus" }) fails e
      and e.field == "zone"

    fridays = some(Schedule { ..twice_weekly, weekdays: [:friday] })
    expect editor.send(Server.schedules.set(tides, Edit.of(none, fridays))) fails e
      and e.code == "changed_elsewhere"
    changing = Server.schedules.set(tides, Edit.of(some(twice_weekly), fridays))
    expect ann.send(changing) fails e and e.kind is :forbidden

    dayless = editor.new_call(changing).body.replace(`["friday"]`, "[]")
    refusal = editor.post("/_calls/schedules/set", dayless)
    expect refusal.status() == 400 and refusal.text_at("field") == "change.now.weekdays"
    expect editor.send(Server.schedules.of_serial(tides)) == twice_weekly
  })
}

// ## Through the page

test "the form begins in the editor's zone, and shows the next slot before it's saved"
    with test_tabs {
  play(() => {
    editor = signed_in("admin")
    tides = create_serial(editor)
    skip_to("03-09 12:00:00")
    tab = open_admin_tab("/serials/{tides}", "America/New_York")
    tab.click("Schedule")
    expect tab.value("Time zone") == "America/New_York" and not tab.is_visible("Remove schedule")
    for day in ["Monday", "Thursday"] { tab.click(day) }
    tab.type("Time", "18:00")
    expect tab.texts(css(".alert"))
      == ["Next slot: Thursday, March 11, 2027 at 6:00 PM, your time."]
    tab.type("Not before", "2027-03-26")
    expect tab.texts(css(".alert")) == ["Next slot: Monday, March 29, 2027 at 6:00 PM, your time."]
    expect editor.send(Server.schedules.of_serial(tides)) is none
    tab.click("Save")
    expect editor.send(Server.schedules.of_serial(tides))
      == Schedule { ..twice_weekly, not_before: time.Date.of(2027, 3, 26) }

    tab.click("Schedule")
    tab.type("Not before", "")
    tab.type("Time zone", "los ang")
    tab.click("America/Los_Angeles")
    expect tab.texts(css(".alert"))
      == ["Next slot: Thursday, March 11, 2027 at 9:00 PM, your time."]
    tab.click("Save")
    expect editor.send(Server.schedules.of_serial(tides))
      == Schedule { ..twice_weekly, zone: "America/Los_Angeles" }

    for control in ["Schedule", "Remove schedule", "Remove"] { tab.click(control) }
    expect editor.send(Server.schedules.of_serial(tides)) is none
  })
}

test "a missing weekday or an unknown zone is refused at its field" with test_tabs {
  play(() => {
    editor = signed_in("admin")
    tides = create_serial(editor)
    set_schedule(editor, tides, twice_weekly)
    tab = editor.open_tab("/serials/{tides}/schedule")
    for control in ["Monday", "Thursday", "Save"] { tab.click(control) }
    expect tab.texts(css(".field-error")) == ["Choose at least one day."]
      and tab.is_focused("Monday")

    tab.click("Friday")
    tab.type("Time zone", "Mars/Olympus")
    tab.click("Save")
    expect tab.texts(css(".field-error")) == ["Choose a time zone from the list."]
      and tab.is_focused("Time zone")
    expect editor.send(Server.schedules.of_serial(tides)) == twice_weekly
  })
}
