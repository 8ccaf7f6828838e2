// A serial's queue, as its editors see it.
import icons { Icon }
import locale
import extra/sortable { Sortable }
import ../../share/schedule { Schedule, Weekday }
import ../../src/queues { QueuedDraft }
import ./row_heading { RowHeading }

// Draws nothing if the serial has no schedule and nothing queued.
pub view QueueList(serial_id: Str) {
  live shown = Server.queues.of_serial(serial_id)

  queue = @shown else return

  if queue.schedule is none and queue.drafts.is_empty() { return }

  <section class="stack queue">
    <h2>"Queue"</h2>
    if queue.schedule is some(schedule) {
      <p class="muted">{describe(schedule)}</p>
    } else {
      <p class="alert warning">"The queue is waiting, since this serial has no schedule."</p>
    }
    if queue.drafts.is_empty() {
      <p class="empty">"Nothing is queued, so slots will pass without an episode."</p>
    } else {
      <Rows serial_id={serial_id} drafts={queue.drafts}/>
    }
  </section>
}

// A row only moves once the server has agreed, since that's what gives it its number and slot.
view Rows(serial_id: Str, drafts: [QueuedDraft]) {
  <Sortable
    items={drafts}
    id={draft => draft.id}
    name={draft => draft.title}
    label="Queued drafts"
    by_handle_only={true}
    on.move={await Server.queues.move(serial_id, value.id, value.before)}
  >
    view row(draft) {
      position = drafts.find_where(it => it.id == draft.id) else return
      <div class="queued">
        <RowHeading
          ordinal="{draft.number} "
          title={draft.title}
          to="/serials/{serial_id}/drafts/{draft.id}"
        >
          if draft.slot is some(slot) { " {locale.date_time(slot, :full)}" } else { " No slot yet" }
        </RowHeading>
        <IconButton
          label="Move {draft.title} up"
          icon={icons.arrow_up}
          disabled={position == 0}
          on.click={await Server.queues.move(serial_id, draft.id, drafts[position - 1].id)}
        />
        <IconButton
          label="Move {draft.title} down"
          icon={icons.arrow_down}
          disabled={position == drafts.size - 1}
          on.click={await Server.queues.move(serial_id, draft.id, drafts.get(position + 2)?.id)}
        />
        <IconButton
          label="Take {draft.title} out of the queue"
          icon={icons.list_x}
          on.click={await Server.queues.take_out(serial_id, draft.id)}
        />
      </div>
    }
  </Sortable>
}

view IconButton(label: Str, icon: icons.Drawing, ...button) {
  <button class="ghost icon" aria-label={label} title={label} ...><Icon name={icon}/></button>
}

fn describe(schedule: Schedule) -> Text {
  days = Weekday.all.filter(day => schedule.weekdays.has(day)).map(day => Text(day.label))
  start = schedule.not_before.map(day => ", not before {locale.date(day)}") else ""
  "Every {locale.list(days)} at {locale.time(schedule.time_of_day)} in {schedule.zone}{start}. Slots are shown in your time."
}

// Goes on a queued draft's own screens.
pub view QueuedNotice(draft: QueuedDraft) {
  <p class="alert">
    if draft.slot is some(slot) {
      "This is queued as episode {draft.number}. What's saved by {locale.date_time(slot)} is posted then."
    } else {
      "This is queued as episode {draft.number}, and has no slot yet."
    }
  </p>
}
