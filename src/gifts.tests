import test_tabs { css }
import server/scenarios { wait }
import ./account { join_as, joined, signed_in }
import ./helpers {
  create_serial, give_passes, open_admin_tab, open_run, publish_tides, reader_id, standing,
}
import ./main { play }
import ./people { invited }

with scenarios

fn two_passes(lasting: Duration = 1h) -> Terms {
  Terms { serial_id: none, passes_each: 2, expires_at: Clock.now() + lasting, note: "" }
}

test "a gift for everyone goes to readers, and not to editors or those who have left" {
  play(() => {
    (editor, _, _, (_, leaver_id)) =
      (signed_in("admin"), joined("ann"), joined("bo"), invited("cy"))
    editor.send(Server.people.set_disabled(leaver_id, true))
    editor.send(Server.people.invite("di", "di@example.com", :reader))
    expect editor.send(Server.gifts.give(:everyone, two_passes())) == 2
    [gift] = editor.send(Server.gifts.given()) else never
    expect gift.recipients == "ann, bo" and gift.total == 4 and gift.serial == "Any serial"
  })
}

test "a reader who is chosen twice gets the gift once" {
  play(() => {
    (editor, _, _) = (signed_in("admin"), joined("ann"), joined("bo"))
    ann_id = reader_id(editor, "ann")
    expect editor.send(Server.gifts.give(:chosen([copy ann_id, ann_id]), two_passes())) == 1
  })
}

test "a gift is refused whole if its date, serial or any reader is wrong" {
  play(() => {
    (editor, _) = (signed_in("admin"), joined("ann"))
    expect editor.send(Server.gifts.give(:everyone, two_passes(lasting: 0s))) fails e
      and e.message == "That day has already passed."
    expect editor.send(Server.gifts.give(:chosen([]), two_passes())) fails e
      and e.message == "A gift needs at least one reader."
    with_stranger = Recipients.chosen([reader_id(editor, "ann"), "nobody"])
    expect editor.send(Server.gifts.give(with_stranger, two_passes())) fails e
      and e.message.contains("no longer a reader")
    for_nothing = Terms { ..two_passes(), serial_id: "missing" }
    expect editor.send(Server.gifts.give(:everyone, for_nothing)) fails e and e.kind is :not_found
    expect editor.send(Server.gifts.given()).is_empty()
  })
}

test "a gift ends when it expires or is taken back, which a reader can't do" {
  play(() => {
    (editor, ann) = (signed_in("admin"), joined("ann"))
    for hours in [1, 5, 5] { give_passes(editor, "ann", 1, lasting: 1h * hours) }
    taking_back = Server.gifts.take_back(editor.send(Server.gifts.given())[0].id)
    expect ann.send(taking_back) fails e and e.kind is :forbidden
    expect ann.send(Server.gifts.give(:everyone, two_passes())) fails e and e.kind is :forbidden
    editor.send(taking_back)
    wait(1h)
    expect editor.send(Server.gifts.given()).map(it => it.status)
      == [:taken_back, :active, :expired]
  })
}

test "an editor gives passes until the end of their own day, and takes them back" with test_tabs {
  play(() => {
    (editor, _, _) = (signed_in("admin"), joined("ann"), joined("bo"))
    _ = create_serial(editor)
    tab = open_admin_tab("/gifts", "America/New_York")
    expect tab.is_visible("No passes have been given yet.")
    tab.click("Give passes")
    tab.type("Readers", "bo")
    tab.click("bo (bo@example.com)")
    tab.type("Good for", "Tides")
    tab.type("Last day to use them", "2027-02-28")
    tab.click("Give")
    expect tab.is_visible("That day has already passed.")
    tab.type("Last day to use them", "2027-03-01")
    tab.click("Give")
    expect tab.is_visible("Gave 3 passes to 1 reader.")
    expect tab.texts(css("tbody td"))
      == ["bo", "Tides", "0 of 3", "Mar 1, 2027", "Mar 1, 2027, 11:59 PM", "Active", "Take back"]
    expect "{editor.send(Server.gifts.given())[0].expires_at}" == "2027-03-02T04:59:59.999Z"

    tab.click("Take back from bo")
    tab.click("Take them back")
    expect tab.texts(css("tbody .badge")) == ["Taken back"]
  })
}

test "a gift that's taken back stays so once it has expired, and what it opened stays open"
    with test_tabs {
  play(() => {
    (editor, ann) = (signed_in("admin"), joined("Ann"))
    tides = publish_tides(editor)
    for name in ["Cy", "Bo"] { _ = joined(name) }
    _ = editor.send(Server.gifts.give(:everyone, two_passes()))
    open_run(ann, tides, 4, 4)
    editor.send(Server.gifts.take_back(editor.send(Server.gifts.given())[0].id))
    expect standing(ann, tides) == "open [4], free 1, gifts 0"

    wait(2h)
    tab = editor.open_tab("/gifts")
    expect tab.texts(css("tbody td")) == [
      "Ann, Bo, Cy",
      "Any serial",
      "1 of 6",
      "Mar 8, 2027",
      "Mar 8, 2027, 10:00 AM",
      "Taken back",
      "",
    ]
    expect tab.count(css("tbody button")) == 0
    expect standing(ann, tides) == "open [4], free 1, gifts 0"
  })
}

test "an editor gives passes to every reader at once" with test_tabs {
  play(() => {
    for name in ["ann", "bo", "cy", "di"] { _ = joined(name) }
    tab = signed_in("admin").open_tab("/gifts")
    tab.click("Give passes")
    tab.click("Every reader (4)")
    tab.set_network(each(:ok, :lost_reply(1)))
    tab.click("Give")
    wait(10s)
    expect tab.texts(css("tbody td")) == [
      "4 readers",
      "Any serial",
      "0 of 12",
      "Mar 1, 2027",
      "Mar 8, 2027, 11:59 PM",
      "Active",
      "Take back",
    ]
  })
}

test "a reader who is typed in but not picked isn't silently left out" with test_tabs {
  play(() => {
    (editor, _, _) = (signed_in("admin"), joined("ann"), joined("bo"))
    tab = editor.open_tab("/gifts")
    tab.click("Give passes")
    tab.type("Readers", "bo")
    tab.click("bo (bo@example.com)")
    if each(true, false) {
      tab.type("Readers", "ann@example.com")
      tab.press("tab")
      tab.click("Give")
    } else {
      tab.type("Readers", "anne")
      tab.press("enter")
    }

    expect editor.send(Server.gifts.given()).map(it => copy it.recipients) == []
    expect tab.count(css(".field-error, .form-error")) == 1
    tab.type("Readers", "ann")
    tab.click("ann (ann@example.com)")
    tab.click("Give")
    expect editor.send(Server.gifts.given()).map(it => copy it.recipients) == ["ann, bo"]
  })
}

test "a gift is given just when the Readers field has no name left in it" with test_tabs {
  play(() => {
    (editor, _, _) = (signed_in("admin"), joined("ann"), joined("bo"))
    tab = editor.open_tab("/gifts")
    tab.click("Give passes")
    tab.type("Readers", "bo")
    tab.press("enter")
    tab.type("Readers", each(" ", "an", "nobody"))
    tab.press("tab")
    match each("leave it", "clear it", "switch away and back") {
      "clear it" => tab.type("Readers", "")
      "switch away and back" => for _ in 0..2 { tab.click("Every reader (2)") }
      else => {}
    }

    expected: List<Text> = if tab.value("Readers").is_blank() { ["bo"] } else { [] }
    tab.press_in("Note to readers", "enter")
    expect editor.send(Server.gifts.given()).map(it => copy it.recipients) == expected
  })
}

// ## Finding readers

// Their names and addresses, in the order that they join.
const lookalikes: [(Str, Str)] = [
  ("Joann", "joann@example.com"),
  ("Mal ann@example.com", "mal@example.com"),
  ("Annie", "ann@example.com.au"),
  ("Ann", "ann@example.com"),
]

test "an address only finds those that begin with it, and its own reader first" with test_tabs {
  play(() => {
    for (name, email) in lookalikes { join_as(name, email) }
    editor = signed_in("admin")
    tab = editor.open_tab("/gifts")
    tab.click("Give passes")
    listed = css("[role=listbox] [role=option]")
    for search in ["ann", "@example.com"] {
      tab.type("Readers", search)
      expect tab.texts(listed) == lookalikes.map(((name, email)) => "{name} ({email})")
    }

    tab.type("Readers", " ANN@example.com ")
    expect tab.texts(listed) == ["Ann (ann@example.com)", "Annie (ann@example.com.au)"]
    tab.press("enter")
    tab.click("Give")
    expect editor.send(Server.gifts.given()).map(it => copy it.recipients) == ["Ann"]

    for name in ["Ann", "Annie"] {
      editor.send(Server.people.set_disabled(reader_id(editor, name), true))
    }

    tab.reload()
    tab.click("Give passes")
    tab.type("Readers", "ann@example.com")
    expect tab.texts(listed) == []
    tab.press("enter")
    tab.click("Give")
    expect editor.send(Server.gifts.given()).size == 1
  })
}

test "typing someone's whole address picks them if they can be picked, and never anyone else"
    with test_tabs {
  set_time_limit(3m)
  play(() => {
    everyone = lookalikes + [("Anne", "ann@example.co"), ("ann@example.co", "ann.b@example.com")]
    for (name, email) in each(everyone, everyone.reversed()) { join_as(name, email) }
    editor = signed_in("admin")
    (ann_id, standing) = (reader_id(editor, "Ann"), each("reader", "disabled", "editor"))
    if standing == "disabled" { editor.send(Server.people.set_disabled(ann_id, true)) }
    if standing == "editor" { editor.send(Server.people.set_role(ann_id, :editor)) }
    tab = editor.open_tab("/gifts")
    tab.click("Give passes")
    for (name, email) in everyone {
      label = "{name} ({email})"
      can_be_picked = name != "Ann" or standing == "reader"
      expected: List<Text> = if can_be_picked { ["{label} ×"] } else { [] }

      // The second time, they've already been picked.
      for typed in [copy email, " {email.upper_ascii()}\u{a0}"] {
        tab.type("Readers", typed)
        tab.press("enter")
        expect tab.texts(css(".chip")) == expected
      }

      if can_be_picked { tab.click("Remove: {label}") }
    }
  })
}
