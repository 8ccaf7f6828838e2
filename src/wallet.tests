import test_tabs { css }
import server/scenarios { wait }
import ./account { joined, signed_in }
import ./gifts { Terms }
import ./helpers { create_serial, give_passes, open_run, publish_tides }
import ./main { play }

with scenarios

test "a serial shows the passes that are good for it, as they're given and spent" with test_tabs {
  play(() => {
    (editor, ann) = (signed_in("admin"), joined("ann"))
    tides = publish_tides(editor)
    tab = ann.open_tab("/serials/{tides}")
    lines = css(".ticket div > *")
    expect tab.texts(lines) == ["1 free pass", "Expires Mar 9, 2027, 9:00 AM"]
    expect tab.has_text(css(".terms"), "every 24 hours")
      and tab.has_text(css(".terms"), "for 7 days")

    give_passes(editor, "ann", 4)
    give_passes(editor, "ann", 1, lasting: 2h)
    give_passes(editor, "ann", 2, lasting: 30h, serial_id: tides)
    give_passes(editor, "ann", 9, serial_id: create_serial(editor, "Other"))
    open_run(ann, tides, 1, 3)
    wait(3s)
    expect tab.texts(css(".ticket strong"))
      == ["Next free pass in 23 hours", "1 gift pass", "4 gift passes"]
    expect tab.texts(css(".ticket small")) == [
      "Arrives Mar 9, 2027, 9:00 AM",
      "Expires Mar 9, 2027, 3:00 PM",
      "Tides",
      "Expires Mar 11, 2027, 9:00 AM",
      "Any serial",
    ]
  })
}

test "the Passes screen has what's left, and what each pass was spent on" with test_tabs {
  play(() => {
    (editor, ann, bo) = (signed_in("admin"), joined("ann"), joined("bo"))
    tides = publish_tides(editor)
    give_passes(editor, "ann", 5, lasting: 90h, serial_id: create_serial(editor, "Other"))
    give_passes(editor, "ann", 3)
    open_run(ann, tides, 3, 4)
    give_passes(editor, "ann", 7, lasting: 1h)
    wait(1h)
    open_run(ann, tides, 1, 1)

    tab = ann.open_tab("/")
    tab.click("Passes")
    expect tab.texts(css(".ticket strong"))
      == ["1 gift pass", "5 gift passes", "Next free pass in 22 hours"]
    expect tab.texts(css("tbody td")).chunks(4).map(row => row.join(" | ")) == [
      "1. Ebb | Tides | Gift | Mar 8, 2027, 10:00 AM",
      "4. Surge | Tides | Gift | Mar 8, 2027, 9:00 AM",
      "3. Flood | Tides | Free | Mar 8, 2027, 9:00 AM",
    ]

    other = bo.open_tab("/passes")
    expect other.count(css(".ticket")) == 0 and other.is_visible("You haven't spent a pass yet.")
  })
}

test "of two gifts that expire together, the one for any serial is kept" with test_tabs {
  play(() => {
    (editor, ann) = (signed_in("admin"), joined("ann"))
    tides = publish_tides(editor)
    for_any = Terms {
      serial_id: none,
      passes_each: 1,
      expires_at: Clock.now() + 1h,
      note: "Enjoy!",
    }

    _ = editor.send(Server.gifts.give(:everyone, for_any))
    _ = editor.send(Server.gifts.give(:everyone, Terms { ..for_any, serial_id: tides, note: "" }))
    open_run(ann, tides, 5, 5)
    expect ann.open_tab("/passes").texts(css(".ticket.gift div > *"))
      == ["1 gift pass", "Expires Mar 8, 2027, 10:00 AM", "Any serial", "Enjoy!"]
  })
}

test "of two gifts that tie in every way, the one that was given first is spent first" {
  play(() => {
    (editor, ann) = (signed_in("admin"), joined("ann"))
    tides = publish_tides(editor)
    first = Terms { serial_id: none, passes_each: 2, expires_at: Clock.now() + 1h, note: "First" }
    _ = editor.send(Server.gifts.give(:everyone, first))
    _ = editor.send(Server.gifts.give(:everyone, Terms { ..first, note: "Second" }))
    open_run(ann, tides, 3, 5)
    left = ann.send(Server.wallet.for_serial(tides))
    expect left.gifts.map(it => "{it.count} {it.note}") == ["1 Second"] and left.free is :ready(_)
  })
}
