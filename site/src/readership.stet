// Shows an editor how far into a serial its readers have got, and by which kind of pass.
import ../../src/serials { EpisodeReaders }

pub view Readership(serial_id: Str) {
  live readership = Server.serials.readership(serial_id)

  episodes = @readership else return
  most = episodes.map(it => it.by_free_pass + it.by_gift).max() else 0

  if most == 0 {
    <p class="muted">"Nobody has opened an episode with a pass yet."</p>
    return
  }

  <div class="row legend">
    <span class="free">"{episodes.sum(it => it.by_free_pass)} by free pass"</span>
    <span class="gift">"{episodes.sum(it => it.by_gift)} by gift pass"</span>
  </div>
  <ol class="readership">
    for episode in episodes { <Bar episode={episode} most={most}/> }
  </ol>
}

view Bar(episode: EpisodeReaders, most: Int) {
  <li>
    <small class="muted">"Ep. {episode.number}"</small>
    <span class="bar">
      <span class="free" style.width="{100 * episode.by_free_pass / most}%"></span>
      <span class="gift" style.width="{100 * episode.by_gift / most}%"></span>
    </span>
    <small>"{episode.by_free_pass + episode.by_gift}"</small>
  </li>
}
