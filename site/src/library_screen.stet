// The first screen, which has every serial.
import icons { Icon }
import ../../src/library { ShelvedSerial }
import ./cover { Cover }
import ./layout { Shell }
import ../../src/account

view LibraryScreen() at "/" in Shell {
  live shelf = await Server.library.shelf()
  live is_editor = await Server.account.is_editor()

  <title>"Library · Lamplight"</title>
  <header>
    <h1>"Library"</h1>
    if @is_editor {
      <a class="button primary" href="/new-serial"><Icon name={icons.plus}/>"New serial"</a>
    }
  </header>
  if @shelf.is_empty() { <p class="empty">"There are no serials yet."</p> }
  <ul class="shelf">
    for serial in @shelf { <SerialCard serial={serial}/> }
  </ul>
}

view SerialCard(serial: ShelvedSerial) {
  live details = serial.details

  <li class="card">
    <Cover details={@details}/>
    <div>
      <h3><a href="/serials/{serial.id}">{@details.title}</a></h3>
      <small class="muted">"{@details.author} · {@details.genre.label}"</small>
      <p class="blurb">{@details.blurb}</p>
    </div>
  </li>
}
