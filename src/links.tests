import test_tabs { BrowserTab, css }
import server/scenarios
import ./account { joined, signed_in }
import ./helpers { create_serial, give_passes, open_run, post_episode, write_draft }
import ./main { play }

with scenarios

test "the menu's Library link goes back to the library" with test_tabs {
  play(() => {
    tab = joined("ann").open_tab("/passes")
    expect tab.texts(css("nav [aria-current]")) == ["Passes"]
    tab.click("Library")
    expect tab.address() == "/" and tab.texts(css("nav [aria-current]")) == ["Library"]
  })
}

// Follows links until it finds no new screen, and returns the titles of all that it saw. If several
// links on a screen have the same words, it only checks that they have addresses.
fn explore(tab: BrowserTab) -> List<Text> {
  var addresses: List<Text> = [tab.address()], titles = List<Text>()
  while titles.size < addresses.size {
    here = copy addresses[titles.size]
    tab.visit(here)
    titles.push(tab.title())
    expect tab.texts(css("a:not([href])")) == []
    for words in tab.texts(css("a")) {
      link = css("a", text: words)
      if tab.count(link) > 1 { continue }
      tab.click(link)
      expect tab.texts(css(".refusal h1")) == []
      if not addresses.has(tab.address()) { addresses.push(tab.address()) }
      if tab.address() != here { tab.back() }
    }
  }

  titles.sorted()
}

test "every link that a reader or an editor is offered leads to a screen" with test_tabs {
  set_time_limit(5m)
  play(() => {
    (editor, ann) = (signed_in("admin"), joined("ann"))
    tides = create_serial(editor)
    post_episode(editor, tides, "Ebb")
    _ = write_draft(editor, tides, "Foam")
    expect explore(editor.open_tab("/account")) == [
      "Correct episode 1",
      "Draft: Foam",
      "Ebb · Tides",
      "Edit Tides",
      "Edit draft",
      "Gifts · Lamplight",
      "Library · Lamplight",
      "New episode",
      "New serial",
      "People",
      "Schedule of Tides",
      "Tides · Lamplight",
      "Your account",
    ]

    post_episode(editor, tides, "Flow")
    give_passes(editor, "ann", 1)
    open_run(ann, tides, 1, 1)
    expect explore(ann.open_tab("/account")) == [
      "Ebb · Tides",
      "Flow · Tides",
      "Library · Lamplight",
      "Tides · Lamplight",
      "Your account",
      "Your passes · Lamplight",
    ]
  })
}
