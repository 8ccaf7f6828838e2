// A serial's first episodes, which need no pass while they're in its sample.
import tasks
import test_server { every_time }
import test_tabs { css }
import server/scenarios { anonymous, kill, power_loss, set_disk_fault, start, wait }
import ./account { joined, signed_in }
import ./helpers {
  brief, confirmation, create_serial, details_change, give_passes, open_run, previewed,
  publish_tides, queue_draft, read_sample, sample_tides, set_sample, set_schedule, skip_to,
  standing, twice_weekly,
}
import ./main { play }
import ./people { invited }
import ./reading
import ./serials
import ./wallet

with scenarios

test "a newcomer reads the sample with no pass and no other click" with test_tabs {
  play(() => {
    (editor, ann) = (signed_in("admin"), joined("ann"))
    tides = sample_tides(editor)
    tab = ann.open_tab("/serials/{tides}")
    tab.click("Start reading")
    expect tab.texts(css(".story p")) == ["The text of Ebb."]
    tab.click("Next: Slack")
    expect tab.texts(css(".story p")) == ["The text of Slack."]
    tab.click("Next: Flood")
    expect tab.is_visible("This episode is locked")
    expect not tab.received_text().contains("The text of Flood")
    tab.visit("/serials/{tides}")
    expect tab.is_visible("Continue from episode 2")

    expect standing(ann, tides) == "open [1 2], free 1, gifts 1"
    expect ann.send(Server.wallet.history()) == []
    expect editor.send(Server.serials.readership(tides)).map(it => (it.by_free_pass, it.by_gift))
      == List.filled(5, (0, 0))
  })
}

test "a run skips the sample" {
  play(() => {
    (editor, ann) = (signed_in("admin"), joined("ann"))
    tides = sample_tides(editor)
    expect previewed(ann, tides, 1, 2) == "open"
    expect previewed(ann, tides, 1, 5) == "short: 3 locked, 1 gifts"
    expect previewed(ann, tides, 1, 4) == "3 free 24h, 4 gift 72h"
    open_run(ann, tides, 1, 4)
    expect standing(ann, tides) == "open [1 2 3 4], free 0, gifts 0"
    expect ann.send(Server.wallet.history()).map(it => "{it.number} {it.kind}")
      == ["4 Gift", "3 Free"]
  })
}

test "raising a sample opens a new episode at once, and gives back no pass" with test_tabs {
  play(() => {
    (editor, ann) = (signed_in("admin"), joined("ann"))
    tides = sample_tides(editor)
    open_run(ann, tides, 3, 3)
    tab = ann.open_tab("/serials/{tides}/episodes/4")
    expect tab.is_visible("Spend 1 pass")
    set_sample(editor, tides, 4)
    wait(1s)
    expect tab.texts(css(".story p")) == ["The text of Surge."]
    expect standing(ann, tides) == "open [1 2 3 4], free 0, gifts 1"
    expect ann.send(Server.wallet.for_serial(tides)).free is :waiting(until)
      and brief(until).starts_with("03-09 09:00")
    expect ann.send(Server.wallet.history()).map(it => "{it.number} {it.kind}") == ["3 Free"]
    expect previewed(ann, tides, 5, 5) == "5 gift 72h"
  })
}

test "a preview from before the sample changed spends nothing" {
  play(() => {
    (editor, ann) = (signed_in("admin"), joined("ann"))
    tides = sample_tides(editor)
    confirming = confirmation(ann, tides, 1, 4)
    for (sample, reason) in [
      (3, "This preview has changed"),
      (4, "That's already open"),
      (1, "Your passes no longer cover"),
    ] {
      set_sample(editor, tides, sample)
      expect ann.send(confirming) fails e and e.message.starts_with(reason)
    }

    expect standing(ann, tides) == "open [1], free 1, gifts 1"
  })
}

test "a lowered sample holds for a newcomer, after a restart" {
  play(() => {
    (editor, _) = (signed_in("admin"), joined("ann"))
    tides = sample_tides(editor)
    set_sample(editor, tides, 1)
    kill()
    start([])
    bo = joined("bo")
    expect read_sample(bo, tides, 1) == "The text of Ebb."
    expect read_sample(bo, tides, 2) fails e and e.kind is :forbidden
    expect bo.send(Server.reading.text(tides, 2)) is none
    expect previewed(bo, tides, 1, 2) == "2 free 24h"
  })
}

test "a sample is only of its own serial, and gives a visitor nothing" with test_tabs {
  play(() => {
    (editor, ann) = (signed_in("admin"), joined("ann"))
    (tides, other) = (sample_tides(editor), publish_tides(editor))
    expect read_sample(ann, other, 1) fails e and e.kind is :forbidden
    expect ann.send(Server.reading.text(other, 1)) is none
    expect read_sample(anonymous(), tides, 1) fails e and e.kind is :signed_out
    expect anonymous().send(Server.reading.text(tides, 1)) fails e and e.kind is :signed_out
    tab = anonymous().open_tab("/serials/{tides}/episodes/1")
    expect tab.is_visible("Sign in") and not tab.received_text().contains("Ebb")
  })
}

// ## What a reader keeps

test "lowering a sample locks only what the reader hasn't been to" with test_tabs {
  play(() => {
    (editor, ann, bo) = (signed_in("admin"), joined("ann"), joined("bo"))
    tides = sample_tides(editor)
    open_run(bo, tides, 1, 3)
    tab = ann.open_tab("/serials/{tides}/episodes/2")
    set_sample(editor, tides, 0)
    wait(5s)
    expect tab.texts(css(".story p")) == ["The text of Slack."]

    kill()
    start([])
    expect ann.send(Server.reading.text(tides, 2)) == "The text of Slack."
    expect standing(ann, tides) == "open [2], free 1, gifts 1"
    expect previewed(ann, tides, 1, 2) == "1 free 24h"
    expect ann.send(Server.wallet.history()) == []
    expect standing(bo, tides) == "open [3], free 0, gifts 0"
  })
}

test "a sample episode that's been shown is kept, though nothing more reaches the server"
    with test_tabs {
  play(() => {
    (editor, ann) = (signed_in("admin"), joined("ann"))
    tides = sample_tides(editor)
    tab = ann.open_tab("/serials/{tides}")
    tab.hover("Slack")
    expect previewed(ann, tides, 1, 3) == "3 free 24h"
    tab.set_network(:lost_request(every_time), only: "/_calls/reading/set_bookmark")
    if each(true, false) {
      tab.click("Start reading")
    } else {
      tab.visit("/serials/{tides}/episodes/1")
    }

    expect tab.texts(css(".story p")) == ["The text of Ebb."]
    tab.set_network(each(:lost_request(every_time), :late_request(1m)), only: "/_calls/")
    set_sample(editor, tides, 0)
    kill()
    start([])
    wait(1m)
    tab.set_network(:ok)
    wait(1m)
    expect tab.texts(css(".story p")) == ["The text of Ebb."]
    expect standing(ann, tides) == "open [1], free 1, gifts 1"
    expect ann.send(Server.wallet.history()) == []
    tab.click("Next: Slack")
    expect tab.is_visible("This episode is locked")
  })
}

test "a sample episode that can't be saved as opened isn't sent, and can be tried again"
    with test_tabs {
  play(() => {
    (editor, ann) = (signed_in("admin"), joined("ann"))
    tides = sample_tides(editor)
    tab = ann.open_tab("/serials/{tides}/episodes/1")
    set_disk_fault(:full)
    tab.reload()
    expect tab.texts(css(".story p")) == ["The text of Ebb."]
    tab.click("Next: Slack")
    wait(5s)
    expect not tab.received_text().contains("The text of Slack")
    expect tab.is_visible("This episode can't be opened just now.")
    tab.click("Try again")
    wait(5s)
    expect tab.is_visible("This episode can't be opened just now.")

    set_disk_fault(:ok)
    tab.click("Try again")
    wait(5s)
    expect tab.texts(css(".story p")) == ["The text of Slack."]
    set_sample(editor, tides, 0)
    expect standing(ann, tides) == "open [1 2], free 1, gifts 1"
  })
}

test "a sample is read through a passing fault, and is kept" with test_tabs {
  play(() => {
    (editor, ann) = (signed_in("admin"), joined("ann"))
    tides = sample_tides(editor)
    tab = ann.open_tab("/serials/{tides}")
    (call, delay) = each(("set_bookmark", 1s), ("open_sample", 15s))
    tab.set_network(each(:lost_request(2), :lost_reply(2)), only: "/_calls/reading/{call}")
    for (control, title) in [("Start reading", "Ebb"), ("Next: Slack", "Slack")] {
      tab.click(control)
      wait(delay)
      expect tab.texts(css(".story p")) == ["The text of {title}."]
    }

    set_sample(editor, tides, 0)
    expect standing(ann, tides) == "open [1 2], free 1, gifts 1"
  })
}

test "an episode that leaves the sample as a reader goes to it is locked, and isn't sent"
    with test_tabs {
  play(() => {
    (editor, ann) = (signed_in("admin"), joined("ann"))
    tides = sample_tides(editor)
    tab = ann.open_tab("/serials/{tides}")
    tab.set_network(:late_request(2s), only: "/_calls/reading/open_sample")
    tab.click("Start reading")
    expect tab.is_visible("Opening…")
    set_sample(editor, tides, 0)
    wait(5s)
    expect tab.is_visible("This episode is locked")
    expect not tab.received_text().contains("The text of")
  })
}

test "with no page, a sample episode's text only comes once it's kept" {
  play(() => {
    (editor, ann) = (signed_in("admin"), joined("ann"))
    tides = sample_tides(editor)
    expect ann.send(Server.reading.text(tides, 2)) is none
    expect ann.send(Server.reading.set_bookmark(tides, 2)) fails e and e.kind is :forbidden
    expect read_sample(ann, tides, 1) == "The text of Ebb."
    power_loss()
    start([])
    set_sample(editor, tides, 0)
    expect read_sample(ann, tides, 1) == "The text of Ebb."
    expect standing(ann, tides) == "open [1], free 1, gifts 1"
  })
}

test "a text that's sent while its opening is on the way to the disk outlasts a power cut" {
  play(() => {
    (editor, ann) = (signed_in("admin"), joined("ann"))
    tides = sample_tides(editor)
    delay = each(1ms, 1s, 20s)
    set_disk_fault(:slow(5s))
    sent = tasks.map_index(2, i => {
      if i == 0 {
        _ = ann.with_timeout(30s).post_call(Server.reading.open_sample(tides, 1))
        return false
      }

      wait(delay)
      was_sent = ann.post_call(Server.reading.text(tides, 1)).contains("The text of Ebb.")
      power_loss()
      was_sent
    })

    set_disk_fault(:ok)
    start([])
    set_sample(editor, tides, 0)
    if delay == 20s { expect sent[1] }
    if sent[1] {
      expect ann.send(Server.reading.text(tides, 1)) == "The text of Ebb."
    }
  })
}

test "going to a sample episode that was paid for leaves its pass on record" {
  play(() => {
    (editor, ann) = (signed_in("admin"), joined("ann"))
    tides = sample_tides(editor)
    open_run(ann, tides, 3, 3)
    set_sample(editor, tides, 3)
    for number in [3, 1, 1] { _ = read_sample(ann, tides, number) }
    expect ann.send(Server.wallet.history()).map(it => "{it.number} {it.kind}") == ["3 Free"]
    expect editor.send(Server.serials.readership(tides)).map(it => it.by_free_pass + it.by_gift)
      == [0, 0, 1, 0, 0]
  })
}

test "an editor's visit opens nothing" {
  play(() => {
    (admin, _, (eve, eve_id)) = (signed_in("admin"), joined("ann"), invited("eve", :editor))
    tides = sample_tides(admin)
    expect read_sample(eve, tides, 1) == "The text of Ebb."
    eve.send(Server.reading.set_bookmark(tides, 1))
    set_sample(admin, tides, 0)
    admin.send(Server.people.set_role(eve_id, :reader))
    expect eve.send(Server.reading.text(tides, 1)) is none
  })
}

test "a confirmation and a visit race with the raising of a sample" {
  play(() => {
    (editor, ann) = (signed_in("admin"), joined("ann"))
    tides = sample_tides(editor)
    confirming = confirmation(ann, tides, 3, 4)
    raising = details_change(editor, tides, it => { it.sample = 3 })
    simulate(only: [], () => {
      statuses = tasks.map_index(3, i => match i {
        0 => ann.post_call(confirming).status()
        1 => ann.post_call(Server.reading.open_sample(tides, 3)).status()
        else => editor.post_call(raising).status()
      })

      set_sample(editor, tides, 0)
      expect standing(ann, tides) == match statuses {
        [200, 200 | 403, 200] => "open [3 4], free 0, gifts 0"
        [400, 200, 200] => "open [3], free 1, gifts 1"
        [400, 403, 200] => "open [], free 1, gifts 1"
        else => panic("no order of the calls gives {statuses}")
      }
    })
  })
}

// ## What the screens say

test "the list marks the sample for readers and editors, with no tick box" with test_tabs {
  play(() => {
    (editor, ann) = (signed_in("admin"), joined("ann"))
    tides = sample_tides(editor)
    new = "Gift pass only Free pass from Mar 15, 2027, 9:00 AM"
    (tab, desk) = (ann.open_tab("/serials/{tides}"), editor.open_tab("/serials/{tides}"))
    expect tab.texts(css(".availability")) == ["Sample", "Sample", "Free or gift pass", new, new]
    expect desk.texts(css(".availability")) == tab.texts(css(".availability"))
    expect [1, 2, 3, 4, 5].filter(it => tab.is_visible("Pick episode {it}")) == [3, 4, 5]
    expect tab.is_visible("2 of 5 open") and tab.screen().contains("Sample episodes need no pass.")

    open_run(ann, tides, 3, 3)
    set_sample(editor, tides, 4)
    wait(1s)
    expect tab.texts(css(".availability")) == ["Sample", "Sample", "Sample", "Sample", new]
    _ = read_sample(ann, tides, 4)
    set_sample(editor, tides, 1)
    wait(1s)
    expect tab.texts(css(".availability"))
      == ["Sample", "Free or gift pass", "Opened", "Opened", new]
  })
}

test "a preview says how many sample episodes it skips" with test_tabs {
  play(() => {
    (editor, ann) = (signed_in("admin"), joined("ann"))
    tides = sample_tides(editor)
    tab = ann.open_tab("/serials/{tides}")
    for control in ["Pick all locked", "Preview passes"] { tab.click(control) }
    notes = css("dialog .alert, dialog small.muted")
    tab.type("From", "1. Ebb")
    expect tab.texts(notes)
      == ["This takes 3 passes, and you have only 2.", "This skips 2 sample episodes."]
    tab.type("Through", "2. Slack")
    expect tab.texts(notes) == ["This run takes no pass.", "This skips 2 sample episodes."]
    expect tab.count(css("dialog .primary")) == 0
    tab.type("Through", "4. Surge")
    expect tab.texts(css(".episode-title, .pass strong"))
      == ["3. Flood", "Free pass", "4. Surge", "Gift pass for any serial"]
    expect tab.texts(notes) == ["This skips 2 sample episodes."]
    tab.click("Spend 2 passes")
    expect standing(ann, tides) == "open [1 2 3 4], free 0, gifts 0"

    give_passes(editor, "ann", 1)
    wait(2s)
    for control in ["Pick episode 5", "Preview passes"] { tab.click(control) }
    tab.type("From", "2. Slack")
    expect tab.texts(notes)
      == ["This skips 1 sample episode.", "This skips 2 episodes that you've already opened."]
  })
}

test "a launch's first episode is announced as a sample, and is hidden until its slot"
    with test_tabs {
  play(() => {
    (editor, ann) = (signed_in("admin"), joined("ann"))
    launch = create_serial(editor, "Launch")
    set_sample(editor, launch, 3)
    set_schedule(editor, launch, twice_weekly)
    _ = queue_draft(editor, launch, "Pilot")
    (card, tab) = (ann.open_tab("/"), ann.open_tab("/serials/{launch}"))
    expect card.texts(css(".sample")) == []
    expect tab.texts(css(".coming"))
      == ["The first episode comes Mar 1, 2027, 11:00 PM It'll be in the sample, and need no pass."]
    expect not tab.screen().contains("0 of 0")
    tab.visit("/serials/{launch}/episodes/1")
    expect tab.is_visible("There's no such episode.") and not tab.received_text().contains("Pilot")
    expect ann.send(Server.reading.text(launch, 1)) is none
    expect read_sample(ann, launch, 1) fails e and e.kind is :not_found
    expect ann.send(Server.reading.set_bookmark(launch, 1)) fails e and e.kind is :not_found

    skip_to("03-01 23:00:00")
    wait(5s)
    tab.reload()
    expect tab.texts(css(".story p")) == ["The text of Pilot."]
    expect card.texts(css(".sample")) == ["1 episode can be sampled"]

    // The second episode is the last of a sample of 2, and just outside one of 1.
    _ = queue_draft(editor, launch, "Sequel")
    for (sample, said) in [
      (2, "It'll be in the sample, and need no pass."),
      (1, "Free pass from Mar 11, 2027, 11:00 PM"),
    ] {
      set_sample(editor, launch, sample)
      tab.visit("/serials/{launch}")
      expect tab.texts(css(".coming small")) == [said]
    }
  })
}

test "the library offers a sample, and only says that it's being read once it is" with test_tabs {
  play(() => {
    (editor, ann) = (signed_in("admin"), joined("ann"))
    tides = sample_tides(editor)
    tab = ann.open_tab("/")
    said = css("h2, .sample, .standing small")
    expect tab.texts(said) == ["2 episodes can be sampled", "5 episodes", "Free pass ready"]
    for control in ["Tides", "Start reading", "Library"] { tab.click(control) }
    expect tab.texts(said)
      == ["You're reading", "2 episodes can be sampled", "2 of 5 open", "Free pass ready"]

    // No older episode is left for the free pass.
    set_sample(editor, tides, 3)
    wait(1s)
    expect tab.texts(said) == ["You're reading", "3 episodes can be sampled", "3 of 5 open"]
    set_sample(editor, tides, 10)
    wait(1s)
    expect tab.texts(said) == ["You're reading", "5 episodes can be sampled", "5 of 5 open"]
    set_sample(editor, tides, 0)
    wait(1s)
    expect tab.texts(said) == ["You're reading", "1 of 5 open", "Free pass ready"]
  })
}
