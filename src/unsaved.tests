// What becomes of writing that an editor has typed and not saved.
import calls { Seen }
import test_server { every_time }
import test_tabs { BrowserTab, css }
import server/scenarios { TestClient, anonymous, checkpoint, wait }
import ./account { joined, mailed_code, sign_in_by_form, signed_in }
import ./helpers { create_serial, post_episode, write_draft }
import ./main { play }
import ./people { invited }
import ./reset
import ./writing

with scenarios

const words = "The sea left without a word."

test "a rewrite can still be copied after another editor posts the draft" with test_tabs {
  play(() => {
    editor = signed_in("admin")
    tides = create_serial(editor)
    draft = write_draft(editor, tides, "Ebb")
    tab = editor.open_tab("/serials/{tides}/drafts/{draft.id}/edit")
    tab.type("Text", words)
    editor.send(Server.writing.post(tides, Seen.of(draft)))
    wait(5s)
    tab.reload()
    expect tab.is_visible("That draft has been posted or deleted.") and tab.screen().contains(words)
  })
}

test "a saved episode doesn't come back as the start of the next" with test_tabs {
  play(() => {
    editor = signed_in("admin")
    address = "/serials/{create_serial(editor)}/write"
    tab = editor.open_tab(address)
    tab.type("Title", "Ebb")
    tab.type("Text", words)
    tab.click("Save and preview")
    tab.visit(address)
    expect tab.value("Text") == "" and not tab.screen().contains(words)
  })
}

test "an editor who reloads during a lost save is warned" with test_tabs {
  play(() => {
    editor = signed_in("admin")
    tab = editor.open_tab("/serials/{create_serial(editor)}/write")
    tab.type("Title", "Ebb")
    tab.type("Text", words)
    tab.set_network(:lost_request(every_time), only: "/_calls/writing/add_draft")
    tab.click("Save and preview")
    tab.reload()
    wait(15s)
    expect tab.screen().contains("This may already have been saved.")
      and tab.screen().contains(words)
  })
}

// ## Every form that takes prose

type Form = new_serial | serial | new_draft | draft | correction

// Returns the form's address, and the label of its long field.
fn set_up(editor: TestClient, form: Form) -> (Text, Text) {
  tides = create_serial(editor)
  post_episode(editor, tides, "Ebb")
  match form {
    :new_serial => ("/new-serial", "Blurb")
    :serial => ("/serials/{tides}/edit", "Blurb")
    :new_draft => ("/serials/{tides}/write", "Text")
    :draft => ("/serials/{tides}/drafts/{write_draft(editor, tides, "Flow").id}/edit", "Text")
    :correction => ("/serials/{tides}/episodes/1/edit", "Text")
  }
}

test "writing is back in its field, however the editor left" with test_tabs {
  play(() => {
    editor = signed_in("admin")
    (address, field) = set_up(editor, each(Form.all))
    tab = editor.open_tab(address)
    tab.type(field, words)
    if each(false, true) { tab.click("Library") }
    tab.close()
    wait(each(1m, 60h))
    expect editor.open_tab(address).value(field) == words
  })
}

test "Cancel only throws writing away once the editor has agreed" with test_tabs {
  play(() => {
    editor = signed_in("admin")
    (address, field) = set_up(editor, each(Form.all))
    tab = editor.open_tab(address)
    saved = tab.value(field)
    tab.type(field, words)
    if each(false, true) { tab.reload() }
    tab.click("Cancel")
    expect tab.address() == address
    tab.click("Keep writing")
    expect tab.value(field) == words

    tab.click("Cancel")
    tab.click("Discard changes")
    expect tab.address() != address
    tab.visit(address)
    expect tab.value(field) == saved

    // With nothing to lose, there's no question.
    tab.click("Cancel")
    expect tab.address() != address
  })
}

test "a rewrite or a correction doesn't replace another editor's without asking" with test_tabs {
  play(() => {
    editor = signed_in("admin")
    (address, field) = set_up(editor, each(:draft, :correction))
    (tab, other) = (editor.open_tab(address), editor.open_tab(address, browser: "phone"))
    tab.type(field, words)
    other.type(field, "It came back.")
    for saving in [other, tab] { saving.click(css("form .primary")) }
    expect tab.is_visible("Keep mine") and tab.value(field) == words
    other.visit(address)
    expect other.value(field) == "It came back."
  })
}

// ## Signing out

const question = css("dialog.confirm p", showing: "saved")

fn choose_sign_out(tab: BrowserTab) {
  for control in ["Account menu", "Sign out"] { tab.click(control) }
}

test "signing out asks before it erases a new episode" with test_tabs {
  play(() => {
    editor = signed_in("admin")
    address = "/serials/{create_serial(editor)}/write"
    tab = editor.open_tab(address)
    tab.type("Text", words)
    tab.click("Library")
    choose_sign_out(tab)
    expect tab.texts(question) == ["You haven't saved a new episode of Tides."]
    tab.click("Stay signed in")
    tab.visit(address)
    expect tab.value("Text") == words

    choose_sign_out(tab)
    tab.click("Erase and sign out")
    sign_in_by_form(tab, "admin", "a-password")
    tab.visit(address)
    expect tab.value("Text") == "" and not tab.screen().contains(words)
  })
}

table described(form: Form) -> Str {
  :new_serial => "a new serial"
  :serial     => "changes to the details of Tides"
  :new_draft  => "a new episode of Tides"
  :draft      => "a rewrite of a draft of Tides"
  :correction => "a correction to episode 1 of Tides"
}

test "signing out says where any unsaved writing is, and declining keeps it" with test_tabs {
  play(() => {
    (editor, form) = (signed_in("admin"), each(Form.all))
    (address, field) = set_up(editor, form)
    (tab, second) = (editor.open_tab(address), editor.open_tab("/gifts"))
    tab.type(field, words)
    place = each("on the form", "after a reload", "in the library", "in a second tab")
    if place == "after a reload" { tab.reload() }
    if place == "in the library" { tab.click("Library") }
    leaving = if place == "in a second tab" { second } else { tab }
    for key in ["enter", "escape"] {
      choose_sign_out(leaving)
      expect leaving.texts(question) == ["You haven't saved {described(form)}."]
      leaving.press_in("Stay signed in", key)
    }

    tab.visit(address)
    expect tab.value(field) == words
  })
}

test "writing doesn't stay on a device after a sign-out, since a reader may be next"
    with test_tabs {
  play(() => {
    editor = signed_in("admin")
    (address, field) = set_up(editor, each(Form.all))
    tab = editor.open_tab(address)
    tab.type(field, words)
    choose_sign_out(tab)
    tab.click("Erase and sign out")
    sign_in_by_form(tab, "admin", "a-password")
    tab.visit(address)
    expect tab.is_visible(field) and not tab.screen().contains(words)
  })
}

test "signing out asks nothing once writing is saved or discarded" with test_tabs {
  play(() => {
    editor = signed_in("admin")
    (address, field) = set_up(editor, each(Form.all))
    (tab, second) = (editor.open_tab(address), editor.open_tab("/"))
    for label in ["Title", field] { tab.type(label, words) }
    if tab.is_visible("Author") { tab.type("Author", "Ines") }
    if each(true, false) {
      tab.click(css("form .primary"))
    } else {
      for control in ["Cancel", "Discard changes"] { tab.click(control) }
    }

    leaving = each(tab, second)
    choose_sign_out(leaving)
    expect leaving.is_visible("Sign in")
  })
}

test "a reader is signed out with no question" with test_tabs {
  play(() => {
    tab = joined("ann").open_tab("/passes")
    tab.type("Search", "Ebb")
    choose_sign_out(tab)
    expect tab.is_visible("Sign in")
  })
}

test "writing that's begun while the question is up is asked about too" with test_tabs {
  play(() => {
    editor = signed_in("admin")
    tab = editor.open_tab("/serials/{create_serial(editor)}/write")
    tab.type("Text", words)
    choose_sign_out(tab)
    editor.open_tab("/new-serial").type("Blurb", words)
    tab.click("Erase and sign out")
    expect tab.texts(question) == ["You haven't saved a new serial and a new episode of Tides."]
  })
}

test "the question comes with no connection, or with no room on the device" with test_tabs {
  play(() => {
    editor = signed_in("admin")
    tab = editor.open_tab("/serials/{create_serial(editor)}/write")
    trouble = each("offline", "slow", "full")
    match trouble {
      "offline" => tab.set_network(:offline)
      "slow" => tab.set_network(:late_reply(1m), only: "/_calls/library/shelf")
      else => tab.set_storage_full(true)
    }

    tab.type("Text", words)
    choose_sign_out(tab)
    wait(1s)
    serial = if trouble == "full" { "Tides" } else { "a serial" }
    expect tab.texts(question) == ["You haven't saved a new episode of {serial}."]
  })
}

test "an editor who has been demoted is still asked about their writing" with test_tabs {
  play(() => {
    (admin, (eve, eve_id)) = (signed_in("admin"), invited("eve", :editor))
    tab = eve.open_tab("/serials/{create_serial(admin)}/write")
    tab.type("Text", words)
    admin.send(Server.people.set_role(eve_id, :reader))
    tab.visit("/")
    choose_sign_out(tab)
    expect tab.texts(question) == ["You haven't saved a new episode of Tides."]
  })
}

test "setting someone else's password on an editor's device asks before it signs them out"
    with test_tabs {
  play(() => {
    (editor, _, since) = (signed_in("admin"), joined("ann"), checkpoint())
    address = "/serials/{create_serial(editor)}/write"
    tab = editor.open_tab(address)
    tab.type("Text", words)
    anonymous().send(Server.reset.send_link("ann@example.com"))
    tab.visit("/reset#{mailed_code("ann", since)}")
    tab.type("Password", "another-password")
    for control in ["Set password", "Sign in with it"] { tab.click(control) }
    expect tab.texts(question) == ["You haven't saved a new episode of Tides."]
    tab.click("Stay signed in")
    tab.visit(address)
    expect tab.value("Text") == words
  })
}
