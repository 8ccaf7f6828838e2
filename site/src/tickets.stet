// A reader's passes, drawn as tickets.
import icons { Icon }
import locale
import widgets/relative_time { RelativeTime }
import ../../src/wallet { FreePass, GiftPasses }

pub view FreeTicket(pass: FreePass, children: view()) {
  <li class="ticket free" class.waiting={pass is :waiting(_)}>
    <span class="stub"><Icon name={icons.hourglass}/></span>
    <div>
      match pass {
        :ready(expires_at) => {
          <strong>"1 free pass"</strong>
          <small>"Expires {locale.date_time(expires_at)}"</small>
        }
        :waiting(until) => {
          <strong>"Next free pass " <RelativeTime at={until}/></strong>
          <small>"Arrives {locale.date_time(until)}"</small>
        }
      }
      children()
    </div>
  </li>
}

pub view GiftTicket(passes: GiftPasses) {
  <li class="ticket gift">
    <span class="stub"><Icon name={icons.gift}/></span>
    <div>
      <strong>{passes.count.with_noun("gift pass", "gift passes")}</strong>
      <small>"Expires {locale.date_time(passes.expires_at)}"</small>
      <small>{passes.scope}</small>
      if not passes.note.is_blank() { <q>{passes.note}</q> }
    </div>
  </li>
}
