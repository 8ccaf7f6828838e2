// The screen where an editor sets, changes or removes a serial's schedule.
import calls { Edit }
import editing { Draft }
import locale
import router
import text_search
import widgets/combobox
import widgets/dialog
import ../../share/schedule { Schedule, Weekday }
import ../../src/schedules
import ../../src/serials
import ./form_buttons { SaveOrCancel }
import ./layout { Field, Shell }

view EditSchedule(id: Text) at "/serials/{id}/schedule" in Shell {
  live details = await Server.serials.details_of(id)
  live saved = await Server.schedules.of_serial(id)
  var draft = Draft.of(@saved)
    .preset((edit new) => if @saved is none { new.zone.set(locale.zone_name() else "") })

  fn remove() {
    removal = Edit.of(@saved, none)
    detail = "Queued drafts will wait, and readers won't be told of a next episode."
    if await dialog.confirm(
      "Remove the schedule?",
      detail: detail,
      accept: "Remove",
      is_destructive: true,
    ) {
      _ = await Server.schedules.set(id, removal)
      router.push("/serials/{id}")
    }
  }

  <title>"Schedule of {@details.title}"</title>
  <header>
    <hgroup>
      <h1>"Schedule of {@details.title}"</h1>
      <p>"At each slot, the first draft in the queue is posted."</p>
    </hgroup>
    if @saved is not none {
      <button on.click={await remove()}>"Remove schedule"</button>
    }
  </header>
  <form
    id="schedule"
    edits={edit @draft}
    key={id}
    on.submit={
      await Server.schedules.set(id, form)
      router.push("/serials/{id}")
    }
  >
    <fieldset name="weekdays">
      <legend>"Days"</legend>
      <div class="weekdays">
        for day in Weekday.all {
          <label>
            <input type="checkbox" value={day.name} checked={edit @draft.weekdays}/>{day.label}
          </label>
        }
      </div>
    </fieldset>
    <div class="field-pair">
      <Field label="Time" type="time" value={edit @draft.time_of_day} required/>
      <ZoneField zone={edit @draft.zone}/>
    </div>
    <div>
      <Field label="Not before" type="date" value={edit @draft.not_before}/>
      <small class="muted">
        "Optional, for a launch or a break. It's a date in that time zone."
      </small>
    </div>
    <div role="status">
      if @draft.value() is some(schedule) { <NextSlot schedule={schedule}/> }
    </div>
    <SaveOrCancel form_id="schedule" verb="Save" back="/serials/{id}"/>
  </form>
}

const most_suggestions = 50

view ZoneField(edit zone: Draft<Text>) {
  live names = Server.schedules.zone_names()
  live typed = @zone.text().replace(" ", "_")
  live matches = (@names else []).filter(name => text_search.contains(name, @typed))

  <div>
    <label>
      "Time zone"
      <combobox.Combobox
        text={@zone.text()}
        options={@matches[..min(@matches.size, most_suggestions)]}
        form-part={edit @zone}
        on.input={@zone.set(value)}
        on.pick={@zone.set(value)}
      >
        view row(name) { {name} }
      </combobox.Combobox>
    </label>
  </div>
}

view NextSlot(schedule: Schedule) {
  live slot = Server.schedules.next_slot(schedule)

  match @slot {
    some(some(at)) => <p class="alert">"Next slot: {locale.date_time(at, :full)}, your time."</p>
    some(none) => <p class="alert warning">
      "This gives no slot. Check the time zone and the date."
    </p>
    none => <p class="alert">{@slot.failure?.message else "Finding the next slot…"}</p>
  }
}
