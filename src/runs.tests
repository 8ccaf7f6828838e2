import calls
import test_tabs { css }
import server/scenarios { wait }
import ./account { joined, signed_in }
import ./helpers {
  change_details, create_serial, give_passes, open_run, post_episode, previewed, publish_tides,
}
import ./main { play }
import ./gifts

with scenarios

test "a run takes the soonest passes, and skips what's open" {
  play(() => {
    (editor, ann) = (signed_in("admin"), joined("ann"))
    tides = publish_tides(editor)
    give_passes(editor, "ann", 3, lasting: 90h)
    give_passes(editor, "ann", 2, lasting: 5h, serial_id: tides)
    expect previewed(ann, tides, 2, 2) == "2 gift 5h"
    open_run(ann, tides, 2, 2)
    expect previewed(ann, tides, 1, 4) == "1 free 24h, 3 gift 5h, 4 gift 90h"
    open_run(ann, tides, 1, 4)
    expect previewed(ann, tides, 1, 4) == "open"
    expect previewed(ann, tides, 1, 5) == "5 gift 90h"
  })
}

test "expired, taken back, others' and other serials' gifts don't count" {
  play(() => {
    (editor, ann, _) = (signed_in("admin"), joined("ann"), joined("bo"))
    tides = publish_tides(editor)
    give_passes(editor, "ann", 1)
    editor.send(Server.gifts.take_back(editor.send(Server.gifts.given())[0].id))
    give_passes(editor, "ann", 1, lasting: 1h)
    give_passes(editor, "ann", 1, serial_id: create_serial(editor, "Other"))
    give_passes(editor, "bo", 1)
    wait(1h)
    expect previewed(ann, tides, 4, 4) == "short: 1 locked, 0 gifts"
  })
}

test "one free pass comes with each waiting period, and they don't pile up" {
  play(() => {
    (editor, ann, bo) = (signed_in("admin"), joined("ann"), joined("bo"))
    tides = publish_tides(editor)
    wait(4h)
    open_run(ann, tides, 1, 1)
    expect previewed(bo, tides, 1, 1) == "1 free 20h"
    wait(19h + 59m)
    expect previewed(ann, tides, 2, 2) == "short: 1 locked, 0 gifts"
    wait(1m)
    expect previewed(ann, tides, 2, 2) == "2 free 24h"
    wait(48h)
    expect previewed(ann, tides, 2, 3) == "short: 2 locked, 0 gifts"
  })
}

test "changing a serial's terms brings back no free pass, and moves no episode's date" {
  play(() => {
    (editor, ann) = (signed_in("admin"), joined("ann"))
    tides = publish_tides(editor)
    open_run(ann, tides, 1, 1)
    change_details(editor, tides, it => { (it.wait_hours, it.new_days) = (5, 0) })
    wait(23h)
    expect previewed(ann, tides, 2, 2) == "short: 1 locked, 0 gifts"
    wait(1h)
    expect previewed(ann, tides, 2, 2) == "2 free 5h"
    expect previewed(ann, tides, 4, 4) == "short: 1 locked, 0 gifts"
    post_episode(editor, tides, "Foam")
    expect previewed(ann, tides, 6, 6) == "6 free 5h"
  })
}

test "a run has to be of episodes that exist" {
  play(() => {
    (tides, ann) = (publish_tides(signed_in("admin")), joined("ann"))
    expect previewed(ann, tides, 2, 1) fails e and e.message == "A run can't end before it begins."
    for (first, last) in [(0, 1), (5, 6), (1, Int.max_value())] {
      expect previewed(ann, tides, first, last) fails e and e.message == "There's no such episode."
    }
  })
}

// ## Through the page

test "a reader ticks a run, sees its passes, and opens it" with test_tabs {
  play(() => {
    (editor, ann) = (signed_in("admin"), joined("ann"))
    tides = publish_tides(editor)
    give_passes(editor, "ann", 5)
    give_passes(editor, "ann", 2, lasting: 2h, serial_id: tides)
    open_run(ann, tides, 2, 2)
    tab = ann.open_tab("/serials/{tides}")
    tab.click("Pick episode 4")
    tab.click("Pick episode 1")
    expect tab.is_checked("Pick episode 3") and not tab.is_checked("Pick episode 5")
    expect tab.is_visible("Episodes 1–4 · 3 locked")

    tab.click("Preview passes")
    expect tab.texts(css(".steps .episode-title")) == ["1. Ebb", "3. Flood", "4. Surge"]
    expect tab.texts(css(".steps .pass")) == [
      "Free pass expires Mar 9, 2027, 9:00 AM",
      "Gift pass for this serial expires Mar 8, 2027, 11:00 AM",
      "Gift pass for any serial expires Mar 11, 2027, 9:00 AM",
    ]
    expect tab.is_visible("This skips 1 episode that you've already opened.")

    tab.click("Spend 3 passes")
    expect tab.is_visible("You've opened 3 episodes for good.") and tab.is_visible("4 of 5 open")
    expect not tab.is_visible("Open episodes") and not tab.is_visible("Preview passes")
    record = editor.open_tab("/gifts")
    expect record.texts(css("tbody td:nth-child(3)")) == ["2 of 2", "1 of 5"]
    expect record.texts(css("tbody .badge")) == ["All spent", "Active"]
  })
}

test "a reader is told why a run is too long, and shortens it" with test_tabs {
  play(() => {
    (editor, ann) = (signed_in("admin"), joined("ann"))
    tides = publish_tides(editor)
    give_passes(editor, "ann", 1)
    tab = ann.open_tab("/serials/{tides}")
    tab.click("Pick all locked")
    tab.click("Preview passes")
    expect tab.is_visible("This takes 5 passes, and you have only 2.")
    expect tab.count(css("dialog .primary")) == 0
    tab.type("From", "4. Surge")
    expect tab.is_visible(
      "New episodes don't accept a free pass. This takes 2 gift passes, and you have only 1."
    )
    tab.type("Through", "3. Flood")
    expect tab.texts(css(".steps .episode-title")) == ["3. Flood"]
    tab.type("From", "2. Slack")
    tab.click("Spend 2 passes")
    expect tab.is_visible("2 of 5 open")
  })
}
