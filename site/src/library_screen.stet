// The first screen, which has every serial.
import ../../src/library { ShelvedSerial }
import ./cover { Cover }
import ./layout { Shell }

view LibraryScreen() at "/" in Shell {
  live shelf = await Server.library.shelf()

  <title>"Library · Lamplight"</title>
  <h1>"Library"</h1>
  if @shelf.is_empty() { <p class="empty">"There are no serials yet."</p> }
  <ul class="shelf">
    for serial in @shelf { <SerialCard serial={serial}/> }
  </ul>
}

view SerialCard(serial: ShelvedSerial) {
  live details = serial.details

  <li class="card">
    <Cover details={@details}/>
    <div>
      <h3><a href="/serials/{serial.id}">{@details.title}</a></h3>
      <small class="muted">"{@details.author} · {@details.genre.label}"</small>
      <p class="blurb">{@details.blurb}</p>
    </div>
  </li>
}
