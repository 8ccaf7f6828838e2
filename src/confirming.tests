// What happens between a preview and its confirmation: time passes, passes come and go, other tabs
// act, and the network or the server fails.
import calls { Seen }
import tasks
import test_tabs { css }
import server/scenarios { anonymous, kill, start, wait }
import ./account { joined, signed_in }
import ./gifts
import ./helpers {
  confirmation, create_serial, give_passes, plan_for, post_episode, publish_tides, standing,
}
import ./library
import ./main { play }
import ./runs

with scenarios

test "confirming again spends nothing, even after a restart" {
  play(() => {
    (editor, ann) = (signed_in("admin"), joined("ann"))
    tides = publish_tides(editor)
    give_passes(editor, "ann", 5)
    confirming = confirmation(ann, tides, 1, 2)
    ann.send(confirming)
    kill()
    start([])
    expect ann.send(confirming) fails e
      and e.message == "That's already open, so no passes were spent."
    expect standing(ann, tides) == "open [1 2], free 0, gifts 4"
    wait(24h * 4)
    expect standing(ann, tides) == "open [1 2], free 1, gifts 0"
  })
}

test "five confirmations race for one free pass and one gift pass" {
  play(() => {
    (editor, ann) = (signed_in("admin"), joined("ann"))
    tides = publish_tides(editor)
    give_passes(editor, "ann", 1)
    racing = List.filled_by(5, i => confirmation(ann, tides, i + 1, i + 1))
    simulate(only: [], () => {
      won = tasks.map_index(5, i => ann.post_call(racing[i]).status() == 200)
      expect won[..3].count(it => it) == 1 and won[3..].count(it => it) == 1
      expect ann.send(Server.library.serial_page(tides)).episodes.map(it => it.is_open) == won
    })
  })
}

test "of two overlapping runs and a repeat that race, just one is opened" {
  play(() => {
    (editor, ann) = (signed_in("admin"), joined("ann"))
    tides = create_serial(editor)
    for title in ["Ebb", "Slack", "Flood"] { post_episode(editor, tides, title) }
    give_passes(editor, "ann", 6)
    racing = [1, 1, 2].map(first => confirmation(ann, tides, first, first + 1))
    simulate(only: [], () => {
      statuses = tasks.map_index(3, i => ann.post_call(racing[i]).status())
      expect statuses.sorted() == [200, 400, 400]
      open = if statuses[2] == 200 { "2 3" } else { "1 2" }
      expect standing(ann, tides) == "open [{open}], free 1, gifts 4"
    })
  })
}

test "two readers spend their shares of a gift while an editor takes it back" {
  play(() => {
    (editor, readers) = (signed_in("admin"), [joined("ann"), joined("bo")])
    tides = publish_tides(editor)
    terms = gifts.Terms { serial_id: none, passes_each: 2, expires_at: Clock.now() + 1h, note: "" }
    _ = editor.send(Server.gifts.give(:everyone, terms))
    taking_back = Server.gifts.take_back(editor.send(Server.gifts.given())[0].id)
    racing = readers.map(reader => confirmation(reader, tides, 3, 5))
    simulate(only: [], () => {
      replies = tasks.map_index(3, i => if i < 2 {
        readers[i].post_call(racing[i])
      } else {
        editor.post_call(taking_back)
      })

      won = replies[..2].map(reply => reply.status() == 200)
      for i, reader in readers {
        expected = if won[i] { "open [3 4 5], free 0, gifts 0" } else { "open [], free 1, gifts 0" }
        expect standing(reader, tides) == expected
      }

      expect editor.send(Server.gifts.given())[0].spent == 2 * won.count(it => it)
    })
  })
}

test "a run opens whole or not at all, even if the server crashes or its disk fails" {
  play(() => {
    (editor, ann) = (signed_in("admin"), joined("ann"))
    tides = publish_tides(editor)
    give_passes(editor, "ann", 3)
    confirming = confirmation(ann, tides, 2, 4)
    _ = simulate(() => ann.post_call(confirming))
    if standing(ann, tides) == "open [], free 1, gifts 3" { ann.send(confirming) }
    expect standing(ann, tides) == "open [2 3 4], free 0, gifts 1"
  })
}

test "if a previewed gift has expired, the free pass isn't spent on part of the run" {
  play(() => {
    (editor, ann) = (signed_in("admin"), joined("ann"))
    tides = publish_tides(editor)
    give_passes(editor, "ann", 1, lasting: 1h)
    confirming = confirmation(ann, tides, 3, 4)
    wait(1h)
    expect ann.send(confirming) fails e
      and e.message == "Your passes no longer cover this run, so none were spent."
    expect standing(ann, tides) == "open [], free 1, gifts 0"
  })
}

test "yesterday's preview doesn't spend today's free pass" {
  play(() => {
    (tides, ann) = (publish_tides(signed_in("admin")), joined("ann"))
    confirming = confirmation(ann, tides, 1, 1)
    wait(24h)
    expect ann.send(confirming) fails e and e.message.starts_with("This preview has changed")
    expect standing(ann, tides) == "open [], free 1, gifts 0"
  })
}

test "a preview that's forged, or someone else's, opens nothing" {
  play(() => {
    (editor, ann, bo) = (signed_in("admin"), joined("ann"), joined("bo"))
    tides = publish_tides(editor)
    for name in ["ann", "bo"] { give_passes(editor, name, 1) }
    var forged = plan_for(bo, tides, 1, 1)
    forged.steps[0].number = 5
    expect bo.send(Server.runs.confirm(Seen.of(forged))) fails e and e.code == "changed_elsewhere"
    expect bo.send(confirmation(ann, tides, 5, 5)) fails e and e.code == "changed_elsewhere"
    expect anonymous().send(confirmation(ann, tides, 5, 5)) fails e and e.kind is :signed_out
    for reader in [ann, bo] { expect standing(reader, tides) == "open [], free 1, gifts 1" }
  })
}

// ## Through the page

test "a run is paid for once, whatever the network does" with test_tabs {
  play(() => {
    (editor, ann) = (signed_in("admin"), joined("ann"))
    tides = publish_tides(editor)
    give_passes(editor, "ann", 10)
    tab = ann.open_tab("/serials/{tides}")
    tab.click("Pick all locked")
    tab.click("Preview passes")
    tab.set_network(
      each(:lost_request(1), :lost_reply(1), :repeat(5s)),
      only: "/_calls/runs/confirm",
    )
    tab.click("Spend 5 passes")
    wait(20s)
    expect tab.is_visible("5 of 5 open") and not tab.is_visible("Open episodes")
    expect standing(ann, tides) == "open [1 2 3 4 5], free 0, gifts 6"
  })
}

test "of two devices that preview the same pass, the slower is told that it's gone" with test_tabs {
  play(() => {
    (tides, ann) = (publish_tides(signed_in("admin")), joined("ann"))
    laptop = ann.open_tab("/serials/{tides}/episodes/1")
    phone = ann.open_tab("/serials/{tides}/episodes/2", browser: "phone")
    phone.set_network(:late_request(1s))
    phone.click("Spend 1 pass")
    laptop.click("Spend 1 pass")
    wait(5s)
    expect phone.screen().contains("Your passes no longer cover this run, so none were spent.")
    expect standing(ann, tides) == "open [1], free 0, gifts 0"
  })
}

test "if a gift changes a preview that's on the screen, the reader confirms afresh" with test_tabs {
  play(() => {
    (editor, ann) = (signed_in("admin"), joined("ann"))
    tides = publish_tides(editor)
    tab = ann.open_tab("/serials/{tides}/episodes/1")
    give_passes(editor, "ann", 1, lasting: 1h)
    wait(5s)
    expect tab.texts(css(".pass strong")) == ["Gift pass for any serial"]
    tab.click("Spend 1 pass")
    expect tab.screen().contains("has changed")
      and standing(ann, tides) == "open [], free 1, gifts 1"
    wait(1s)
    tab.click("Spend 1 pass")
    expect standing(ann, tides) == "open [1], free 1, gifts 0"
  })
}
