// Goes beside a serial's episodes. It has a reader's passes or an editor's figures, and says how
// passes work.
import ../../share/serial { SerialDetails }
import ../../src/wallet { SerialPasses }
import ./readership { Readership }
import ./tickets { FreeTicket, GiftTicket }

pub view PassPanel(serial_id: Str, details: SerialDetails, passes: SerialPasses, is_editor: Bool) {
  <aside class="stack">
    if is_editor {
      <h2>"Opened by readers"</h2>
      <Readership serial_id={serial_id}/>
    } else {
      <h2>"Your passes"</h2>
      <ul class="tickets">
        <FreeTicket pass={passes.free}/>
        for gift in passes.gifts { <GiftTicket passes={gift}/> }
      </ul>
    }
    <small class="muted terms">
      "A free pass arrives every {details.wait_hours.with_noun("hour", "hours")}, and lasts until the next one. "
      if details.new_days > 0 {
        "An episode is new for {details.new_days.with_noun("day", "days")}, and needs a gift pass until then. "
      }
      if details.sample > 0 { "Sample episodes need no pass. " }
      "The passes that expire soonest are spent first."
    </small>
  </aside>
}
