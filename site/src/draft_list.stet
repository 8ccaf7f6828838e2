// A serial's drafts that aren't queued, as its editors see them.
import icons { Icon }
import ../../src/queues
import ../../src/writing

// Draws nothing if there are none.
pub view DraftList(serial_id: Str) {
  live titles = Server.writing.draft_titles(serial_id)

  if @titles is some(unposted) and not unposted.is_empty() {
    <section>
      <h2>"Drafts"</h2>
      <ul class="list drafts">
        for draft in unposted {
          <li>
            <Icon name={icons.file_pen_line}/>
            <a href="/serials/{serial_id}/drafts/{draft.id}">{draft.title}</a>
            <button
              class="small end"
              aria-label="Add to queue: {draft.title}"
              on.click={await Server.queues.add(serial_id, draft.id)}
            >
              "Add to queue"
            </button>
          </li>
        }
      </ul>
    </section>
  }
}
