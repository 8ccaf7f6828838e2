import test_tabs { css }
import server/scenarios { wait }
import ./account { joined, signed_in }
import ./helpers { create_serial, open_run, post_episode, publish_tides, write_draft }
import ./main { play }
import ./library
import ./reading

with scenarios

test "episodes are numbered in the order they're posted, in each serial" {
  play(() => {
    editor = signed_in("admin")
    (tides, other) = (create_serial(editor), create_serial(editor, "Other"))
    written_first = write_draft(editor, tides, "Flow")
    post_episode(editor, other, "Elsewhere")
    post_episode(editor, tides, "Ebb")

    // The editor saw it as episode 1, which it no longer would be.
    expect editor.send(Server.writing.post(tides, Seen.of(written_first))) fails e
      and e.code == "changed_elsewhere"
    editor.send(Server.writing.post(tides, Seen.of(ShownDraft { ..written_first, number: 2 })))
    episodes = editor.send(Server.library.serial_page(tides)).episodes
    expect episodes.map(it => "{it.number} {it.title}") == ["1 Ebb", "2 Flow"]
  })
}

test "a draft is posted only once" {
  play(() => {
    editor = signed_in("admin")
    tides = create_serial(editor)
    posting = Server.writing.post(tides, Seen.of(write_draft(editor, tides, "Ebb")))
    editor.send(posting)
    expect editor.send(posting) fails e and e.message == "That draft has been posted or deleted."
    expect editor.send(Server.library.serial_page(tides)).episodes.size == 1
    expect editor.send(Server.writing.draft_titles(tides)).is_empty()
  })
}

test "the longest text can be corrected, which sends it twice" {
  play(() => {
    editor = signed_in("admin")
    tides = create_serial(editor)
    post_episode(editor, tides, "Ebb")
    for letter in ["🌊", "🐚"] {
      longest = Manuscript { title: "Ebb", body: letter.repeat(100_000) }
      change = Edit.of(editor.send(Server.writing.posted(tides, 1)), longest)
      expect editor.send(Server.writing.correct(tides, 1, change)) == longest
    }
  })
}

test "a reader can't read, post or delete a draft, or fetch a text to correct" {
  play(() => {
    (editor, ann) = (signed_in("admin"), joined("ann"))
    tides = create_serial(editor)
    post_episode(editor, tides, "Ebb")
    flow = write_draft(editor, tides, "Flow")
    expect ann.send(Server.writing.draft(tides, flow.id)) fails e and e.kind is :forbidden
    expect ann.send(Server.writing.post(tides, Seen.of(flow))) fails e and e.kind is :forbidden
    expect ann.send(Server.writing.delete_draft(tides, Seen.of(flow))) fails e
      and e.kind is :forbidden
    expect ann.send(Server.writing.posted(tides, 1)) fails e and e.kind is :forbidden
  })
}

test "an editor writes, previews, edits, posts and corrects an episode" with test_tabs {
  play(() => {
    editor = signed_in("admin")
    tides = create_serial(editor)
    tab = editor.open_tab("/serials/{tides}")
    expect tab.is_visible("No episodes have been posted yet.")
    tab.click("Write an episode")
    tab.type("Title", "Eb")
    tab.type("Text", "The sea left.\n\n* * *\n\nIt came back.")
    tab.click("Save and preview")
    expect tab.texts(css(".story p")) == ["The sea left.", "It came back."]
    expect tab.count(css(".story hr")) == 1

    tab.click("Edit draft")
    tab.type("Title", "Ebb")
    tab.click("Save and preview")
    tab.click("Post as episode 1")
    tab.click("Post")
    expect tab.is_visible("Episode 1 is posted.") and not tab.is_visible("Drafts")
    expect tab.is_visible("Ebb") and tab.is_visible("Mar 1, 2027 · 1 min read")

    tab.click("Correct episode 1")
    tab.type("Title", "Ebb Tide")
    tab.type("Text", "")
    tab.paste("Text", "word ".repeat(500))
    tab.click("Save")
    expect tab.is_visible("Ebb Tide") and tab.is_visible("Mar 1, 2027 · 3 min read")
  })
}

test "an editor deletes one of two drafts" with test_tabs {
  play(() => {
    editor = signed_in("admin")
    tides = create_serial(editor)
    _ = (write_draft(editor, tides, "Ebb"), write_draft(editor, tides, "Flow"))
    tab = editor.open_tab("/serials/{tides}")
    tab.click("Ebb")
    tab.click("Delete draft")
    tab.click("Delete")
    expect tab.texts(css(".drafts a")) == ["Flow"]
  })
}

test "a correction reaches a reader's screens with no reload, and opens nothing" with test_tabs {
  play(() => {
    (editor, ann) = (signed_in("admin"), joined("ann"))
    tides = publish_tides(editor)
    open_run(ann, tides, 1, 1)
    (story, passes, list) = (
      ann.open_tab("/serials/{tides}/episodes/1"),
      ann.open_tab("/passes"),
      ann.open_tab("/serials/{tides}"),
    )

    for (number, word) in [(1, "opened"), (4, "withheld")] {
      fixed = Manuscript { title: "Fixed {number}", body: "{word} ".repeat(500) }
      change = Edit.of(editor.send(Server.writing.posted(tides, number)), fixed)
      _ = editor.send(Server.writing.correct(tides, number, change))
    }

    wait(5s)
    expect story.texts(css("article header > *")) == ["Episode 1 · 3 min read", "Fixed 1"]
    expect story.texts(css(".story p")) == ["opened ".repeat(500).trim()]
    expect passes.texts(css("tbody a")) == ["1. Fixed 1"]
    expect list.texts(css(".episodes > li:nth-child(4) :is(a, small)"))
      == ["Fixed 4", "Mar 8, 2027 · 3 min read", "Free pass from Mar 15, 2027, 9:00 AM"]

    list.click("Fixed 4")
    expect list.is_visible("This episode is locked")
    for tab in [story, passes, list] { expect not tab.received_text().contains("withheld") }
    expect ann.send(Server.reading.text(tides, 4)) is none
  })
}
