// The first screen, which has every serial.
import icons { Icon }
import locale
import widgets/relative_time { RelativeTime }
import ../../src/library { ShelvedSerial }
import ./cover { Cover }
import ./layout { Shell }
import ../../src/account

view LibraryScreen() at "/" in Shell {
  live shelf = await Server.library.shelf()
  live is_editor = await Server.account.is_editor()
  live begun = @shelf.filter(serial => serial.opened_count > 0)
  live others = @shelf.filter(serial => serial.opened_count == 0)

  <title>"Library · Lamplight"</title>
  <header>
    <hgroup><h1>"Library"</h1><p>"Stories, one episode at a time."</p></hgroup>
    if @is_editor {
      <a class="button primary" href="/new-serial"><Icon name={icons.plus}/>"New serial"</a>
    }
  </header>
  if @shelf.is_empty() { <p class="empty">"There are no serials yet."</p> }
  if not @begun.is_empty() {
    <h2>"You're reading"</h2>
    <Shelf serials={@begun}/>
    if not @others.is_empty() { <h2>"More to read"</h2> }
  }
  <Shelf serials={@others}/>
}

view Shelf(serials: [ShelvedSerial]) {
  <ul class="shelf">
    for serial in serials { <SerialCard serial={serial}/> }
  </ul>
}

view SerialCard(serial: ShelvedSerial) {
  live details = serial.details

  <li class="card">
    <Cover details={@details}/>
    <div>
      <h3><a href="/serials/{serial.id}">{@details.title}</a></h3>
      <small class="muted">"{@details.author} · {@details.genre.label}"</small>
      <p class="blurb">{@details.blurb}</p>
      if serial.sample_count > 0 {
        <small class="sample">
          <Icon name={icons.book_open}/>
          "{serial.sample_count.with_noun("episode", "episodes")} can be sampled"
        </small>
      }
      if serial.next_episode_at is some(at) {
        which = if serial.episode_count == 0 { "First" } else { "Next" }
        <small class="coming">
          <Icon name={icons.calendar_clock}/>"{which} episode {locale.date_time(at)}"
        </small>
      }
      <Standing serial={serial}/>
    </div>
  </li>
}

view Standing(serial: ShelvedSerial) {
  <div class="row standing">
    if serial.opened_count > 0 {
      <progress
        value={serial.open_count}
        max={serial.episode_count}
        aria-label="Episodes open"
      ></progress>
      <small>"{serial.open_count} of {serial.episode_count} open"</small>
    } else if serial.episode_count == 0 {
      <small>"Coming soon"</small>
    } else {
      <small>{serial.episode_count.with_noun("episode", "episodes")}</small>
    }
    if serial.free_pass is some(:ready(_)) {
      <small class="free end"><Icon name={icons.ticket}/>"Free pass ready"</small>
    } else if serial.free_pass is some(:waiting(until)) {
      <small class="muted end">"Free pass " <RelativeTime at={until}/></small>
    }
  </div>
}
