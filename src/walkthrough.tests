// The steps under "Trying it" in README.md, so change them together.
import test_tabs { css, open_tab }
import server/scenarios
import ./account { join_by_form, sign_in_by_form }
import ./main { play }

test "a newcomer can follow README.md from an empty site to reading an episode"
    with scenarios, test_tabs {
  play(() => {
    desk = open_tab("/")
    sign_in_by_form(desk, "admin", "a-password")
    desk.click("New serial")
    desk.type("Title", "Tides")
    desk.type("Author", "Ines")
    for control in ["Create serial", "Write an episode"] { desk.click(control) }
    desk.type("Title", "Ebb")
    desk.type("Text", "The sea left.")
    for control in ["Save and preview", "Post as episode 1", "Post"] { desk.click(control) }

    tab = open_tab("/", browser: "private")
    join_by_form(tab, "ann")
    tab.click("Tides")
    expect tab.has_text(css(".availability"), "Gift pass only")

    for control in ["Gifts", "Give passes", "Every reader (1)", "Give"] { desk.click(control) }
    expect desk.is_visible("Gave 3 passes to 1 reader.")

    for control in ["Pick episode 1", "Preview passes"] { tab.click(control) }
    expect tab.texts(css(".pass strong")) == ["Gift pass for any serial"]
    for control in ["Spend 1 pass", "Start reading"] { tab.click(control) }
    expect tab.texts(css(".story p")) == ["The sea left."]
    tab.click("Passes")
    expect tab.is_visible("2 gift passes") and tab.is_visible("1. Ebb")
  })
}
