import test_tabs { css, open_tab }
import server/scenarios { anonymous, wait }
import ./account { join_by_form, joined, signed_in }
import ./helpers { create_serial, give_passes, open_run, post_episode, publish_tides }
import ./main { play }

with scenarios

test "a visitor has to join before they see the library, which starts empty" with test_tabs {
  play(() => {
    expect anonymous().send(Server.library.shelf()) fails e and e.kind is :signed_out
    tab = open_tab("/")
    join_by_form(tab, "ann")
    expect tab.is_visible("There are no serials yet.")
  })
}

test "the list shows what's open, and when each new episode accepts a free pass" with test_tabs {
  play(() => {
    (editor, ann, bo) = (signed_in("admin"), joined("ann"), joined("bo"))
    tides = publish_tides(editor)
    open_run(ann, tides, 2, 2)
    open_run(bo, tides, 1, 1)
    wait(26h)
    post_episode(editor, tides, "Foam")
    tab = ann.open_tab("/serials/{tides}")
    expect tab.is_visible("1 of 6 open")
    expect tab.texts(css(".episodes a")) == ["Ebb", "Slack", "Flood", "Surge", "Wrack", "Foam"]
    expect tab.texts(css(".availability")) == [
      "Free or gift pass",
      "Opened",
      "Free or gift pass",
      "Gift pass only Free pass from Mar 15, 2027, 9:00 AM",
      "Gift pass only Free pass from Mar 15, 2027, 9:00 AM",
      "Gift pass only Free pass from Mar 16, 2027, 11:00 AM",
    ]
  })
}

test "an episode comes of age while the reader is looking" with test_tabs {
  play(() => {
    tides = publish_tides(signed_in("admin"))
    wait(24h * 7 - 10s)
    tab = joined("ann").open_tab("/serials/{tides}")
    expect tab.count(css(".availability.gift")) == 2
    wait(15s)
    expect tab.count(css(".availability.gift")) == 0
  })
}

test "the library puts a reader's own serials first, and says where a free pass would help"
    with test_tabs {
  play(() => {
    (editor, ann, bo) = (signed_in("admin"), joined("ann"), joined("bo"))
    tides = publish_tides(editor)
    post_episode(editor, create_serial(editor, "All New"), "Pilot")
    open_run(ann, tides, 1, 1)

    tab = ann.open_tab("/")
    expect tab.texts(css("h2, h3")) == ["You're reading", "Tides", "More to read", "All New"]
    expect tab.texts(css(".standing small"))
      == ["1 of 5 open", "Free pass in 23 hours", "1 episode"]
    newcomer = bo.open_tab("/")
    expect newcomer.texts(css("h2, h3")) == ["All New", "Tides"]
    expect newcomer.texts(css(".standing small")) == ["1 episode", "5 episodes", "Free pass ready"]

    // Bo still has his free pass, but only new episodes are left.
    give_passes(editor, "bo", 3, lasting: 1h)
    open_run(bo, tides, 1, 3)
    newcomer.reload()
    expect newcomer.texts(css(".standing small")) == ["3 of 5 open", "1 episode"]
  })
}
