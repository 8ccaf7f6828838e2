import test_tabs { css }
import server/scenarios
import ./account { joined }
import ./main { play }

with scenarios

test "the menu's Library link goes back to the library" with test_tabs {
  play(() => {
    tab = joined("ann").open_tab("/passes")
    expect tab.texts(css("nav [aria-current]")) == ["Passes"]
    tab.click("Library")
    expect tab.address() == "/" and tab.texts(css("nav [aria-current]")) == ["Library"]
  })
}
