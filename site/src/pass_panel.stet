// Goes beside a serial's episodes. It has the reader's passes, and says how they work.
import ../../share/serial { SerialDetails }
import ../../src/wallet { SerialPasses }
import ./tickets { FreeTicket, GiftTicket }

pub view PassPanel(details: SerialDetails, passes: SerialPasses, is_editor: Bool) {
  <aside class="stack">
    if is_editor {
      <h2>"Readers' passes"</h2>
    } else {
      <h2>"Your passes"</h2>
      <ul class="tickets">
        <FreeTicket pass={passes.free}/>
        for gift in passes.gifts { <GiftTicket passes={gift}/> }
      </ul>
    }
    <small class="muted terms">
      "A free pass arrives every {details.wait_hours.with_noun("hour", "hours")}, and lasts until the next one. "
      if details.new_days > 0 {
        "An episode is new for {details.new_days.with_noun("day", "days")}, and needs a gift pass until then. "
      }
      "The passes that expire soonest are spent first."
    </small>
  </aside>
}
