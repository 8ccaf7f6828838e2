import test_tabs { BrowserTab, css, open_tab }
import time
import server/scenarios { anonymous, wait }
import ../share/schedule { Schedule }
import ./account { join_by_form, joined, signed_in }
import ./helpers {
  create_serial, give_passes, open_run, plan_for, post_episode, publish_tides, queue_draft,
  queue_tides, set_schedule, skip_to, twice_weekly,
}
import ./main { play }
import ./queues

with scenarios

test "a visitor has to join before they see the library, which starts empty" with test_tabs {
  play(() => {
    expect anonymous().send(Server.library.shelf()) fails e and e.kind is :signed_out
    tab = open_tab("/")
    join_by_form(tab, "ann")
    expect tab.is_visible("There are no serials yet.")
  })
}

test "the list shows what's open, and when each new episode accepts a free pass" with test_tabs {
  play(() => {
    (editor, ann, bo) = (signed_in("admin"), joined("ann"), joined("bo"))
    tides = publish_tides(editor)
    open_run(ann, tides, 2, 2)
    open_run(bo, tides, 1, 1)
    wait(26h)
    post_episode(editor, tides, "Foam")
    tab = ann.open_tab("/serials/{tides}")
    expect tab.is_visible("1 of 6 open")
    expect tab.texts(css(".episodes a")) == ["Ebb", "Slack", "Flood", "Surge", "Wrack", "Foam"]
    expect tab.texts(css(".availability")) == [
      "Free or gift pass",
      "Opened",
      "Free or gift pass",
      "Gift pass only Free pass from Mar 15, 2027, 9:00 AM",
      "Gift pass only Free pass from Mar 15, 2027, 9:00 AM",
      "Gift pass only Free pass from Mar 16, 2027, 11:00 AM",
    ]
  })
}

test "an episode comes of age while the reader is looking" with test_tabs {
  play(() => {
    tides = publish_tides(signed_in("admin"))
    wait(24h * 7 - 10s)
    tab = joined("ann").open_tab("/serials/{tides}")
    expect tab.count(css(".availability.gift")) == 2
    wait(15s)
    expect tab.count(css(".availability.gift")) == 0
  })
}

test "the library puts a reader's own serials first, and says where a free pass would help"
    with test_tabs {
  play(() => {
    (editor, ann, bo) = (signed_in("admin"), joined("ann"), joined("bo"))
    tides = publish_tides(editor)
    post_episode(editor, create_serial(editor, "All New"), "Pilot")
    open_run(ann, tides, 1, 1)

    tab = ann.open_tab("/")
    expect tab.texts(css("h2, h3")) == ["You're reading", "Tides", "More to read", "All New"]
    expect tab.texts(css(".standing small"))
      == ["1 of 5 open", "Free pass in 23 hours", "1 episode"]
    newcomer = bo.open_tab("/")
    expect newcomer.texts(css("h2, h3")) == ["All New", "Tides"]
    expect newcomer.texts(css(".standing small")) == ["1 episode", "5 episodes", "Free pass ready"]

    // Bo still has his free pass, but only new episodes are left.
    give_passes(editor, "bo", 3, lasting: 1h)
    open_run(bo, tides, 1, 3)
    newcomer.reload()
    expect newcomer.texts(css(".standing small")) == ["3 of 5 open", "1 episode"]
  })
}

// ## The next episode

// What the library, the episode list and the end of the fifth episode say of it.
fn announcements(tab: BrowserTab, serial_id: Str) -> List<Text> {
  var said = List<Text>()
  for address in [Text("/"), "/serials/{serial_id}", "/serials/{serial_id}/episodes/5"] {
    tab.visit(address)
    said.append(tab.texts(css(".coming, .neighbors p")))
  }

  said
}

test "a reader is told when the next episode comes, in their own time zone" with test_tabs {
  play(() => {
    (editor, ann) = (signed_in("admin"), joined("ann"))
    tides = queue_tides(editor)
    ann.open_tab("/").close()
    tab = test_tabs.open_blank_tab(browser: "ann")
    tab.set_time_zone("Asia/Tokyo")
    for draft in [tides.anchor, tides.buoy, tides.cove] {
      expect announcements(tab, tides.id) == [
        "Next episode Mar 12, 2027, 8:00 AM",
        "The next episode comes Mar 12, 2027, 8:00 AM Free pass from Mar 19, 2027, 8:00 AM",
        "The next episode comes Mar 12, 2027, 8:00 AM.",
      ]
      editor.send(Server.queues.take_out(tides.id, draft.id))
    }

    expect announcements(tab, tides.id) == ["This is the latest episode."]
    editor.send(Server.queues.add(tides.id, tides.cove.id))
    set_schedule(editor, tides.id, none)
    expect announcements(tab, tides.id) == ["This is the latest episode."]
  })
}

test "a serial with no episodes has no count, and tells of its first" with test_tabs {
  play(() => {
    (editor, ann) = (signed_in("admin"), joined("ann"))
    launch = create_serial(editor, "Launch")
    set_schedule(editor, launch, twice_weekly)
    for title in ["Pilot", "Sequel"] { _ = queue_draft(editor, launch, title) }
    (card, list) = (ann.open_tab("/"), ann.open_tab("/serials/{launch}"))
    expect card.texts(css(".coming")) == ["First episode Mar 1, 2027, 11:00 PM"]
    expect list.texts(css(".coming"))
      == ["The first episode comes Mar 1, 2027, 11:00 PM Free pass from Mar 8, 2027, 11:00 PM"]
    expect not list.screen().contains("0 of 0")

    skip_to("03-01 23:00:00")
    wait(5s)
    expect card.texts(css(".coming")) == ["Next episode Mar 4, 2027, 11:00 PM"]
    expect list.texts(css(".coming strong")) == ["The next episode comes Mar 4, 2027, 11:00 PM"]
    expect list.is_visible("0 of 1 open")
  })
}

test "a queued draft can't be in a run, and its arrival doesn't spoil a preview on the screen"
    with test_tabs {
  play(() => {
    (editor, ann) = (signed_in("admin"), joined("ann"))
    tides = queue_tides(editor)
    give_passes(editor, "ann", 3)
    expect plan_for(ann, tides.id, 5, 6) fails e and e.message == "There's no such episode."

    skip_to("03-11 22:59:55")
    tab = ann.open_tab("/serials/{tides.id}")
    for control in ["Pick episode 4", "Pick episode 5", "Preview passes"] { tab.click(control) }
    expect tab.is_visible("0 of 5 open")
    wait(10s)
    tab.click("Spend 2 passes")
    expect tab.is_visible("2 of 6 open") and tab.is_visible("Anchor")
    expect tab.texts(css(".coming strong")) == ["The next episode comes Mar 15, 2027, 10:00 PM"]
  })
}

test "a break until the end of the calendar doesn't break a reader's screens" with test_tabs {
  play(() => {
    (editor, ann) = (signed_in("admin"), joined("ann"))
    tides = queue_tides(editor)
    set_schedule(editor, tides.id, Schedule {
      ..twice_weekly,
      not_before: time.Date.of(9999, 12, 30),
    })

    expect announcements(ann.open_tab("/"), tides.id)[1]
      == "The next episode comes Dec 30, 9999, 11:00 PM Free pass from Jan 6, 10000, 11:00 PM"
  })
}
