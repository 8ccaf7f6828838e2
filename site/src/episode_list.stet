// A serial's episodes.
import icons { Icon }
import locale
import ../../src/library { ListedEpisode }

pub view EpisodeList(serial_id: Str, episodes: [ListedEpisode], is_editor: Bool) {
  <section class="stack">
    <div class="row">
      <h2>"Episodes"</h2>
      if not is_editor {
        <span class="muted">
          "{episodes.count(episode => episode.is_open)} of {episodes.size} open"
        </span>
      }
    </div>
    if episodes.is_empty() { <p class="empty">"No episodes have been posted yet."</p> }
    <ol class="episodes">
      for episode in episodes {
        <li>
          <Heading serial_id={serial_id} episode={episode}/>
          <Availability episode={episode} shows_open={not is_editor}/>
          <span class="control">
            if is_editor {
              <CorrectLink serial_id={serial_id} number={episode.number}/>
            }
          </span>
        </li>
      }
    </ol>
  </section>
}

view Heading(serial_id: Str, episode: ListedEpisode) {
  <span class="ordinal">"{episode.number}"</span>
  <div class="heading">
    <a href="/serials/{serial_id}/episodes/{episode.number}">{episode.title}</a>
    <small class="aside">
      "{locale.moment_date(episode.posted_at)} · {episode.minutes} min read"
    </small>
  </div>
}

view Availability(episode: ListedEpisode, shows_open: Bool) {
  if shows_open and episode.is_open {
    <span class="availability open"><Icon name={icons.book_open}/>"Open"</span>
  } else if episode.is_new {
    <span class="availability gift">
      <Icon name={icons.gift}/>
      "Gift pass only "
      <small>"Free pass from {locale.date_time(episode.free_from)}"</small>
    </span>
  } else {
    <span class="availability"><Icon name={icons.lock}/>"Free or gift pass"</span>
  }
}

view CorrectLink(serial_id: Str, number: Int) {
  <a
    class="button ghost icon"
    href="/serials/{serial_id}/episodes/{number}/edit"
    aria-label="Correct episode {number}"
  >
    <Icon name={icons.pencil}/>
  </a>
}
