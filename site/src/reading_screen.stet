// One episode. If it's locked, this offers to open it.
import icons { Icon }
import locale
import storage
import ../../src/account
import ../../src/library { ListedEpisode }
import ../../src/reading
import ../../src/runs { Run }
import ../../src/wallet
import ./layout { BackLink, Shell }
import ./run_preview { RunPreview }
import ./story_text { StoryText }
import ./visits

// These are in pixels.
const smallest_text = 16
const largest_text = 28
live text_size = storage.slot("text_size", 20, area: :device)

view ReadingScreen(
  serial_id: Text,
  number: Int,
) at "/serials/{serial_id}/episodes/{number}" in Shell {
  live page = await Server.reading.episode_page(serial_id, number)
  live text = await Server.reading.text(serial_id, number)
  live is_editor = await Server.account.is_editor()

  task keep_place {
    run while @text is not none

    visits.save_bookmark(serial_id, number)
  }

  <title>"{@page.episode.title} · {@page.serial_title}"</title>
  <article class="episode" style.font-size="{@text_size.value}px">
    <div class="row tools">
      <BackLink to="/serials/{serial_id}" label={@page.serial_title}/>
      if @is_editor {
        <a class="button ghost" href="/serials/{serial_id}/episodes/{number}/edit">"Correct"</a>
      }
      if @text is not none { <TextSizeButtons/> }
    </div>
    <header>
      <p class="eyebrow">"Episode {number} · {@page.episode.minutes} min read"</p>
      <h1>{@page.episode.title}</h1>
    </header>
    if @text is some(body) {
      <StoryText body={body}/>
    } else if @page.episode.is_sample {
      <OpeningSample serial_id={serial_id} number={number}/>
    } else {
      <Locked serial_id={serial_id} episode={@page.episode}/>
    }
    <Neighbors
      serial_id={serial_id}
      number={number}
      next={@page.next}
      next_comes_at={@page.next_comes_at}
    />
  </article>
}

view TextSizeButtons() {
  live size = @text_size.value

  <button
    class="ghost icon"
    aria-label="Smaller text"
    disabled={@size <= smallest_text}
    on.click={@text_size.set(@size - 2)}
  >
    <Icon name={icons.a_arrow_down}/>
  </button>
  <button
    class="ghost icon"
    aria-label="Larger text"
    disabled={@size >= largest_text}
    on.click={@text_size.set(@size + 2)}
  >
    <Icon name={icons.a_arrow_up}/>
  </button>
}

// The server only sends a sample episode's text once it has saved that the reader keeps it.
view OpeningSample(serial_id: Text, number: Int) {
  var has_failed = false

  task open {
    run while not @has_failed

    @has_failed = not await visits.open_sample(serial_id, number)
  }

  if @has_failed {
    <div class="card stack locked">
      <p role="alert">"This episode can't be opened just now."</p>
      <button class="primary" on.click={@has_failed = false}>"Try again"</button>
    </div>
  } else {
    <p class="muted locked" role="status">"Opening…"</p>
  }
}

view Locked(serial_id: Str, episode: ListedEpisode) {
  live passes = Server.wallet.for_serial(serial_id)

  <div class="card stack locked">
    <h2><Icon name={icons.lock}/>"This episode is locked"</h2>
    if episode.is_new {
      <p class="muted">"It accepts a free pass from {locale.date_time(episode.free_from)}."</p>
    } else if @passes?.free is some(:waiting(until)) {
      <p class="muted">"Your next free pass arrives {locale.date_time(until)}."</p>
    }
    <RunPreview run={Run { serial_id, first: episode.number, last: episode.number }}/>
  </div>
}

view Neighbors(serial_id: Str, number: Int, next: ListedEpisode?, next_comes_at: Moment?) {
  <nav class="row neighbors" aria-label="Episodes">
    if number > 1 {
      <a class="button ghost" href="/serials/{serial_id}/episodes/{number - 1}">
        <Icon name={icons.chevron_left}/>"Previous"
      </a>
    }
    if next is some(episode) {
      <a class="button end" href="/serials/{serial_id}/episodes/{episode.number}">
        "Next: {episode.title}"
        <Icon name={if episode.is_open { icons.chevron_right } else { icons.lock }}/>
      </a>
    } else if next_comes_at is some(at) {
      <p class="muted end">"The next episode comes {locale.date_time(at)}."</p>
    } else {
      <p class="muted end">"This is the latest episode."</p>
    }
  </nav>
}
