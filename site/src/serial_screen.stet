// One serial.
import icons { Icon }
import ../../src/library
import ../../src/wallet
import ./cover { Cover }
import ./draft_list { DraftList }
import ./episode_list { EpisodeList }
import ./layout { Shell }
import ./pass_panel { PassPanel }
import ./queue_list { QueueList }
import ../../src/account

view SerialScreen(id: Text) at "/serials/{id}" in Shell {
  live serial = await Server.library.serial_page(id)
  live passes = await Server.wallet.for_serial(id)
  live is_editor = await Server.account.is_editor()
  live details = @serial.details

  <title>"{@details.title} · Lamplight"</title>
  <div class="introduction">
    <Cover details={@details}/>
    <div>
      <p class="eyebrow">{@details.genre.label}</p>
      <h1>{@details.title}</h1>
      <p class="muted">"by {@details.author}"</p>
      <p class="blurb">{@details.blurb}</p>
      <div class="row">
        if @is_editor {
          <a class="button primary" href="/serials/{id}/write">
            <Icon name={icons.pen_line}/>"Write an episode"
          </a>
          <a class="button" href="/serials/{id}/edit">
            <Icon name={icons.settings_2}/>"Edit serial"
          </a>
          <a class="button" href="/serials/{id}/schedule">
            <Icon name={icons.calendar_clock}/>"Schedule"
          </a>
        } else if not @serial.episodes.is_empty() {
          <a class="button primary" href="/serials/{id}/episodes/{@serial.bookmark else 1}">
            <Icon name={icons.book_open}/>
            if @serial.bookmark is some(number) {
              "Continue from episode {number}"
            } else {
              "Start reading"
            }
          </a>
        }
      </div>
    </div>
  </div>
  <div class="contents">
    <PassPanel serial_id={id} details={@details} passes={@passes} is_editor={@is_editor}/>
    <div class="lists">
      if @is_editor {
        <QueueList serial_id={id}/>
        <DraftList serial_id={id}/>
      }
      <EpisodeList
        serial_id={id}
        episodes={@serial.episodes}
        coming={@serial.coming}
        is_editor={@is_editor}
      />
    </div>
  </div>
}
