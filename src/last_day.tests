// When a gift ends, by the last day that an editor chose and the zone that their device is in.
import test_tabs { BrowserTab, css }
import tzdata
import server/scenarios { move_clock }
import ./account { joined, signed_in }
import ./gifts
import ./helpers { create_serial, open_admin_tab, open_run, post_episode, previewed, utc }
import ./main { play }

with scenarios

fn give_until(tab: BrowserTab, last_day: Str) {
  for control in ["Give passes", "Every reader (1)"] { tab.click(control) }
  tab.type("Last day to use them", last_day)
  tab.click("Give")
}

test "a gift ends when its last day does, though the clocks change that night" with test_tabs {
  play(() => {
    (zone_name, last_day, end, shown) = each(
      ("America/Santiago", "2027-04-03", "04-04 04:00:00", "Apr 3, 2027, 11:59 PM"),
      ("America/Santiago", "2027-09-04", "09-05 04:00:00", "Sep 4, 2027, 11:59 PM"),
      ("America/Nuuk", "2027-03-27", "03-28 01:00:00", "Mar 27, 2027, 10:59 PM"),
      ("Africa/Cairo", "2027-10-28", "10-28 22:00:00", "Oct 28, 2027, 11:59 PM"),
      ("America/New_York", "2027-03-14", "03-15 04:00:00", "Mar 14, 2027, 11:59 PM"),
    )

    _ = joined("ann")
    tab = open_admin_tab("/gifts", zone_name)
    give_until(tab, last_day)
    expect tab.texts(css("tbody td"))[4] == shown
    tab.close()

    // The episodes are new, so only a gift pass opens them.
    move_clock(utc(end) - 1m - Clock.now())
    (editor, ann) = (signed_in("admin"), signed_in("ann"))
    tides = create_serial(editor)
    for title in ["Ebb", "Slack"] { post_episode(editor, tides, title) }
    move_clock(utc(end) - 1s - Clock.now())
    open_run(ann, tides, 1, 1)
    move_clock(utc(end) - Clock.now())
    expect previewed(ann, tides, 2, 2) == "short: 1 locked, 0 gifts"
  })
}

test "the calendar's last day is accepted, on either side of Greenwich" with test_tabs {
  play(() => {
    _ = joined("ann")
    tab = open_admin_tab(
      "/gifts",
      each("UTC", "Pacific/Kiritimati", "America/Santiago", "Etc/GMT+12"),
    )
    give_until(tab, "9999-12-31")
    expect tab.texts(css("tbody td"))[4] == "Dec 31, 9999, 11:59 PM"
  })
}

// Returns a zone and a moment for each way that the world's clocks change in the rest of 2027, by
// the time that they show then and how far they move.
fn kinds_of_change() -> List<(Text, Moment)> {
  var kinds = Map<Text, (Text, Moment)>()
  for name in tzdata.names() {
    clocks = tzdata.load(name) else never
    var after = utc("03-04 00:00:00")
    while clocks.next_change(after) is some(change) and change < utc("12-31 00:00:00") {
      jump = clocks.offset_at(change).seconds - clocks.offset_at(change - 1ms).seconds
      _ = kinds.get_or_insert("{clocks.to_local(change).time} {jump}", (Text(name), change))
      after = change
    }
  }

  kinds.values()
}

// The page goes by the browser's rules for a zone, and this by the server's.
test "around every kind of clock change, a gift lasts to the last millisecond of its day"
    with test_tabs {
  set_time_limit(3m)
  (zone_name, change) = each(kinds_of_change())
  clocks = tzdata.load(zone_name) else never
  play(() => {
    (editor, _, tab) = (signed_in("admin"), joined("ann"), open_admin_tab("/gifts", zone_name))
    for moment in [change - 24h, change, change + 24h] {
      last_day = clocks.to_local(moment).date
      give_until(tab, "{last_day}")
      expires_at = editor.send(Server.gifts.given())[0].expires_at
      expect clocks.to_local(expires_at).date == last_day
      for later in [1ms, 30m, 1h, 2h] { expect last_day < clocks.to_local(expires_at + later).date }
    }
  })
}
