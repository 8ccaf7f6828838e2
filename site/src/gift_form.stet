// The dialog in which an editor gives passes.
import calls
import locale
import time
import widgets/combobox
import widgets/dialog
import widgets/toasts
import ../../src/gifts { GiftNote, PassCount, Reader, Recipients, Terms }
import ../../src/library { ShelvedSerial }
import ./layout { Field }
import ./reader_picker { ReaderPicker }

// Returns the last millisecond at which this device's clock shows the day. If the clocks change
// that night, 23:59 may come twice or never. So this works back from when the day is over in every
// zone, by quarter hours, which all offsets and changes keep to.
fn last_moment_of(day: time.Date) -> Moment? {
  midnight = day.start_of_day() + 24h
  var moment = midnight + 12h - 1ms
  while midnight <= moment + (try locale.utc_offset(moment)) { moment -= 15m }
  moment
}

pub view GiftDialog(readers: [Reader], other_emails: [Text], serials: [ShelvedSerial], on.close) {
  var is_for_everyone = false
  var chosen = List<combobox.Option>()
  var in_a_week = locale.local_date(Clock.now() + 24h * 7)

  fn give(
    unpicked: Text?,
    serial_id: Text?,
    passes_each: PassCount,
    last_day: time.Date,
    note: GiftNote,
  ) {
    if unpicked is some(name) and not name.is_blank() {
      fail calls.invalid(
        "You typed “{name}” but picked nobody. Pick them from the list, or clear that."
      )
    }

    expires_at =
      last_moment_of(last_day) else fail calls.invalid("This device's time zone isn't known.")
    to: Recipients = if @is_for_everyone {
      :everyone
    } else {
      :chosen(@chosen.map(it => copy it.value))
    }

    count = await Server.gifts.give(to, Terms { serial_id, passes_each, expires_at, note })
    passes = passes_each.with_noun("pass", "passes")
    toasts.show("Gave {passes} to {count.with_noun("reader", "readers")}.", kind: :success)
    await on.close()
  }

  <dialog.AlertDialog aria-label="New gift" class="roomy" on.close={on.close()}>
    // allow(unchecked-edit): this form adds a gift, and only suggests a date.
    <form on.submit={await give(form)}>
      <h2>"New gift"</h2>
      <label>
        <input type="checkbox" role="switch" checked={edit @is_for_everyone}/>
        "Every reader ({readers.size})"
      </label>
      if not @is_for_everyone {
        <ReaderPicker readers={readers} other_emails={other_emails} chosen={edit @chosen}/>
      }
      <label>
        "Good for"
        <select name="serial_id">
          <option value="">"Any serial"</option>
          for serial in serials {
            <option value={serial.id}>{serial.details.title}</option>
          }
        </select>
      </label>
      <div class="field-pair">
        <Field label="Passes for each reader" name="passes_each" type="number" value="3" required/>
        <Field
          label="Last day to use them"
          name="last_day"
          type="date"
          value={@in_a_week}
          required
        />
      </div>
      <Field label="Note to readers" name="note" placeholder="Optional"/>
      <footer>
        <button type="button" on.click={on.close()}>"Cancel"</button>
        <button class="primary">"Give"</button>
      </footer>
    </form>
  </dialog.AlertDialog>
}
