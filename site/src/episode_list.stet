// A serial's episodes.
import icons { Icon }
import locale
import ../../src/library { ListedEpisode }

pub view EpisodeList(serial_id: Str, episodes: [ListedEpisode], is_editor: Bool) {
  <section>
    <h2>"Episodes"</h2>
    if episodes.is_empty() { <p class="empty">"No episodes have been posted yet."</p> }
    <ol class="list episodes">
      for episode in episodes {
        <li>
          <span class="ordinal">"{episode.number}"</span>
          <div>
            <a href="/serials/{serial_id}/episodes/{episode.number}">{episode.title}</a>
            <small>"{locale.moment_date(episode.posted_at)} · {episode.minutes} min read"</small>
          </div>
          if is_editor {
            <a
              class="button ghost icon"
              href="/serials/{serial_id}/episodes/{episode.number}/edit"
              aria-label="Correct episode {episode.number}"
            >
              <Icon name={icons.pencil}/>
            </a>
          }
        </li>
      }
    </ol>
  </section>
}
