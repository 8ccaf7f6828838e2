// What becomes of writing that an editor has typed and not saved.
import calls { Seen }
import test_tabs
import server/scenarios { wait }
import ./account { signed_in }
import ./helpers { create_serial, write_draft }
import ./main { play }
import ./writing

with scenarios

const words = "The sea left without a word."

test "a half-written episode is still there after a weekend" with test_tabs {
  play(() => {
    editor = signed_in("admin")
    address = "/serials/{create_serial(editor)}/write"
    tab = editor.open_tab(address)
    tab.type("Text", words)
    tab.close()
    wait(60h)
    expect editor.open_tab(address).value("Text") == words
  })
}

test "a rewrite can still be copied after another editor posts the draft" with test_tabs {
  play(() => {
    editor = signed_in("admin")
    tides = create_serial(editor)
    draft = write_draft(editor, tides, "Ebb")
    tab = editor.open_tab("/serials/{tides}/drafts/{draft.id}/edit")
    tab.type("Text", words)
    editor.send(Server.writing.post(tides, Seen.of(draft)))
    wait(5s)
    tab.reload()
    expect tab.is_visible("That draft has been posted or deleted.") and tab.screen().contains(words)
  })
}
