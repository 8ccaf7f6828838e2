// The bar that shows the run that a reader has ticked, and the dialog that previews it.
import icons { Icon }
import widgets/dialog
import ../../src/library { ListedEpisode }
import ../../src/runs { Run }
import ./picking { Span }
import ./run_preview { RunPreview }

pub view RunBar(span: Span, locked: [Int], on.clear, on.preview) {
  <div class="run-bar">
    <p role="status">
      <strong>
        if span.first == span.last {
          "Episode {span.first}"
        } else {
          "Episodes {span.first}–{span.last}"
        }
      </strong>
      " · {locked.count(number => span.has(number))} locked"
    </p>
    <button class="ghost" on.click={on.clear()}>"Clear"</button>
    <button class="primary" on.click={on.preview()}>"Preview passes"</button>
  </div>
}

pub view RunDialog(serial_id: Str, episodes: [ListedEpisode], span: Span, on.close, on.opened) {
  var first = span.first
  var last = span.last

  <dialog.Dialog aria-label="Open episodes" class="roomy" on.close={on.close()}>
    <div class="stack">
      <div class="row">
        <h2>"Open episodes"</h2>
        <button class="ghost icon end" aria-label="Close" on.click={on.close()}>
          <Icon name={icons.x}/>
        </button>
      </div>
      <div class="field-pair">
        <EpisodeSelect
          label="From"
          episodes={episodes}
          number={@first}
          on.pick={(@first, @last) = (value, max(value, @last))}
        />
        <EpisodeSelect
          label="Through"
          episodes={episodes}
          number={@last}
          on.pick={(@first, @last) = (min(@first, value), value)}
        />
      </div>
      <RunPreview
        run={Run { serial_id, first: @first, last: @last }}
        sample_count={episodes.count(it => it.is_sample and @first <= it.number <= @last)}
        on.opened={on.opened()}
      />
    </div>
  </dialog.Dialog>
}

view EpisodeSelect(label: Str, episodes: [ListedEpisode], number: Int, on.pick: Int) {
  <label>
    {label}
    <select value={number} on.change={on.pick(value)}>
      for episode in episodes {
        <option value={episode.number}>"{episode.number}. {episode.title}"</option>
      }
    </select>
  </label>
}
