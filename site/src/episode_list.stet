// A serial's episodes, from which a reader picks a run to open.
import icons { Icon }
import locale
import ../../src/library { ComingEpisode, ListedEpisode }
import ./picking { Span, toggled }
import ./row_heading { RowHeading }
import ./run_picker { RunBar, RunDialog }

pub view EpisodeList(
  serial_id: Str,
  episodes: [ListedEpisode],
  coming: ComingEpisode?,
  is_editor: Bool,
) {
  var ticked: Span? = none
  var previewed: Span? = none
  live locked = episodes.filter(episode => not episode.is_open).map(episode => episode.number)
  live picked = @ticked?.narrowed_to(@locked)

  <section class="stack">
    <div class="row">
      <h2>"Episodes"</h2>
      if not is_editor and not episodes.is_empty() {
        <span class="muted">"{episodes.size - @locked.size} of {episodes.size} open"</span>
      }
      if @locked.size > 1 {
        <button class="small end" on.click={@ticked = Span { first: 1, last: episodes.size }}>
          "Pick all locked"
        </button>
      }
    </div>
    if episodes.is_empty() { <p class="empty">"No episodes have been posted yet."</p> }
    if not @locked.is_empty() {
      <small class="muted">
        "Tick the first and last episode that you'd like to open. You'll see the passes before any are spent."
      </small>
    }
    <ol class="episodes">
      for episode in episodes {
        is_picked = @picked?.has(episode.number) else false
        <li class.picked={is_picked and not episode.is_open}>
          <Heading serial_id={serial_id} episode={episode}/>
          <Availability episode={episode} shows_opened={not is_editor}/>
          if is_editor {
            <CorrectLink serial_id={serial_id} number={episode.number}/>
          } else if not episode.is_open {
            <label class="control">
              <input
                type="checkbox"
                aria-label="Pick episode {episode.number}"
                checked={is_picked}
                on.change={@ticked = toggled(@picked, episode.number)}
              />
            </label>
          }
        </li>
      }
    </ol>
    if coming is some(next) { <Coming episode={next} is_first={episodes.is_empty()}/> }
    if @picked is some(span) {
      <RunBar
        span={span}
        locked={@locked}
        on.clear={@ticked = none}
        on.preview={@previewed = span}
      />
    }
    if @previewed is some(span) {
      <RunDialog
        serial_id={serial_id}
        episodes={episodes}
        span={span}
        on.close={@previewed = none}
        on.opened={(@ticked, @previewed) = (none, none)}
      />
    }
  </section>
}

view Heading(serial_id: Str, episode: ListedEpisode) {
  <RowHeading
    ordinal="{episode.number}"
    title={episode.title}
    to="/serials/{serial_id}/episodes/{episode.number}"
  >
    "{locale.moment_date(episode.posted_at)} · {episode.minutes} min read"
  </RowHeading>
}

view Availability(episode: ListedEpisode, shows_opened: Bool) {
  if episode.is_sample {
    <span class="availability open"><Icon name={icons.book_open}/>"Sample"</span>
  } else if shows_opened and episode.is_open {
    <span class="availability open"><Icon name={icons.check}/>"Opened"</span>
  } else if episode.is_new {
    <span class="availability gift">
      <Icon name={icons.gift}/>
      "Gift pass only "
      <small>"Free pass from {locale.date_time(episode.free_from)}"</small>
    </span>
  } else {
    <span class="availability"><Icon name={icons.lock}/>"Free or gift pass"</span>
  }
}

view Coming(episode: ComingEpisode, is_first: Bool) {
  live which = if is_first { "first" } else { "next" }

  <div class="coming">
    <Icon name={icons.calendar_clock}/>
    <div>
      <strong>"The {@which} episode comes {locale.date_time(episode.at)} "</strong>
      <small class="aside">
        if episode.is_sample {
          "It'll be in the sample, and need no pass."
        } else {
          "Free pass from {locale.date_time(episode.free_from)}"
        }
      </small>
    </div>
  </div>
}

view CorrectLink(serial_id: Str, number: Int) {
  <a
    class="button ghost icon control"
    href="/serials/{serial_id}/episodes/{number}/edit"
    aria-label="Correct episode {number}"
  >
    <Icon name={icons.pencil}/>
  </a>
}
