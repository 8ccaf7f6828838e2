// Plays long drawn sequences on the server and on the model in model.tests, and compares every
// reply, and all that each reader can then see.
import calls { Seen }
import random
import time
import server/scenarios { TestClient, kill, move_clock, start }
import ../share/schedule { Schedule, Weekday }
import ../share/serial { Title }
import ./account { joined, signed_in }
import ./gifts { Terms }
import ./helpers {
  change_details, create_serial, post_episode, queue_draft, reader_id, set_sample, set_schedule,
}
import ./library
import ./main { play }
import ./model { Model }
import ./queues
import ./reading
import ./runs { Plan }
import ./wallet
import ./writing

table Action       | weight: Int {
  post             | 5
  give             | 4
  take_back        | 1
  wait             | 5
  change_terms     | 2
  preview          | 4
  open             | 8
  confirm_old_plan | 5
  restart          | 1
  reschedule       | 2
  queue            | 5
  rearrange        | 3
  change_sample    | 3
  visit            | 4
}

const action_count = 300
const reader_names: [Str] = ["ann", "bo"]

test "the server agrees with a plain model through a long drawn sequence" (seed: u64)
    with scenarios {
  set_time_limit(5m)
  play(() => {
    var game = Game(seed)
    actions = Action.all.flat_map(action => List.filled(action.weight, action))
    for _ in 0..action_count {
      game.act(game.one_of(actions))
      game.compare_screens()
    }

    game.compare_texts()
  })
}

// A plan that a reader was shown, as the model and the server each gave it.
data ShownPlan { run: model.Run, steps: List<model.Step>, plan: Plan }

type Game {
  editor: TestClient,
  readers: List<TestClient>,
  serial_ids: List<Text>,
  hour_zero: Moment,
  dice: random.Rng,
  model: Model,
  gift_ids: List<Text> = [],
  shown: List<ShownPlan> = [],
  written_count: Int = 0,
}

fn Game.new(seed: u64) -> Game {
  (editor, readers) = (signed_in("admin"), reader_names.map(name => joined(name)))
  serial_ids = List.filled_by(2, _ => create_serial(editor))
  plain = Model(serial_ids.map(_ => model.Serial { wait_hours: 24, new_days: 7 }))
  Game { editor, readers, serial_ids, hour_zero: Clock.now(), dice: random.new(seed), model: plain }
}

fn Game.one_of<T: Copy + Owned>(edit self, choices: [T]) -> T { choices[@dice.below(choices.size)] }

// Each call takes a few milliseconds, which the model's whole hours leave out.
fn Game.hour(self, moment: Moment) -> Int { (moment - @hour_zero + 30m) / 1h }

// ## Acting

// Most spans are multiples of 6 hours, so that passes often expire together.
fn Game.act(edit self, action: Action) {
  serial = @dice.below(@serial_ids.size)
  match action {
    :post => {
      title = @new_title()
      @model.post(serial, title)
      post_episode(@editor, @serial_ids[serial], title)
    }
    :give => @give(@one_of([some(serial), none]))
    :take_back => if not @gift_ids.is_empty() {
      gift = @recent(@gift_ids.size)
      @model.gifts[gift].is_taken_back = true
      @editor.send(Server.gifts.take_back(@gift_ids[gift]))
    }
    :wait => @wait(@one_of([1, 5, 6, 6, 12, 24, 72]))
    :change_terms => @change_terms(serial)
    :preview => _ = @preview(serial)
    :open => if @preview(serial) { @confirm(@shown.size - 1) }
    :confirm_old_plan => if not @shown.is_empty() { @confirm(@recent(@shown.size)) }
    :restart => {
      kill()
      start([])
    }
    :reschedule => @reschedule(serial)
    :queue => {
      title = @new_title()
      @model.serials[serial].queue.push(title)
      _ = queue_draft(@editor, @serial_ids[serial], title)
    }
    :rearrange => if not @model.serials[serial].queue.is_empty() { @rearrange(serial) }
    :change_sample => {
      sample = @one_of([0, 0, 0, 1, 2, 3, 10])
      @model.serials[serial].sample = sample
      set_sample(@editor, @serial_ids[serial], sample)
    }
    :visit => @visit(serial)
  }
}

// Goes to an episode that's in the sample or just past it, and may not be posted, as the page
// would.
fn Game.visit(edit self, serial: Int) {
  (reader, number) =
    (@dice.below(@readers.size), 1 + @dice.below(@model.serials[serial].sample + 1))
  may_have_text = @model.visit(reader, serial, number)
  opening = @readers[reader].post_call(Server.reading.open_sample(@serial_ids[serial], number))
  text = @readers[reader].send(Server.reading.text(@serial_ids[serial], number))
  reply = @readers[reader].post_call(Server.reading.set_bookmark(@serial_ids[serial], number))
  expect (text is not none) == may_have_text
  expect opening.status() == reply.status()
  expect reply.status()
    == if may_have_text {
      200
    } else if number > @model.serials[serial].titles.size {
      404
    } else {
      403
    }
}

fn Game.new_title(edit self) -> Title {
  @written_count += 1
  "Part {@written_count}"
}

fn Game.reschedule(edit self, serial: Int) {
  if @dice.below(5) == 0 {
    @model.serials[serial].schedule = none
    return set_schedule(@editor, @serial_ids[serial], none)
  }

  weekdays = List.filled_by(1 + @dice.below(12), _ => @dice.below(7))
  (hour, first_day) = (@one_of([0, 6, 18, 23]), @model.now / 24 + @one_of([0, 0, 3]))
  @model.serials[serial].schedule = model.Schedule { weekdays, hour, first_day }
  set_schedule(@editor, @serial_ids[serial], Schedule {
    weekdays: weekdays.map(day => Weekday.all[day]),
    time_of_day: time.TimeOfDay.of(hour, 0, 0) else never,
    zone: "Asia/Tokyo",
    not_before: time.date(@hour_zero).plus_days(first_day),
  })
}

// Takes out, deletes, posts or moves a queued draft.
fn Game.rearrange(edit self, serial: Int) {
  serial_id = copy @serial_ids[serial]
  var ids = @editor.send(Server.queues.of_serial(serial_id)).drafts.map(it => it.id)
  from = @dice.below(ids.size)
  (id, title) = (ids.remove(from), @model.serials[serial].queue.remove(from))
  seen = Seen.of(@editor.send(Server.writing.draft(serial_id, id)))
  match @dice.below(6) {
    0 => @editor.send(Server.queues.take_out(serial_id, id))
    1 => @editor.send(Server.writing.delete_draft(serial_id, seen))
    2 => {
      @model.post(serial, title)
      @editor.send(Server.writing.post(serial_id, seen))
    }
    else => {
      to = @dice.below(ids.size + 1)
      @model.serials[serial].queue.insert(to, title)
      @editor.send(Server.queues.move(serial_id, id, ids.get(to)))
    }
  }
}

// Draws one of the last few positions in a list.
fn Game.recent(edit self, size: Int) -> Int { size - 1 - @dice.below(min(size, 3)) }

fn Game.give(edit self, serial: Int?) {
  everyone: List<Int> = [0, 1]
  readers = @one_of([[0], [1], copy everyone])
  (passes_each, expiry) = (@one_of([1, 2, 3]), @model.now + @one_of([6, 12, 24, 24, 48, 240]))
  to: gifts.Recipients = if readers == everyone {
    :everyone
  } else {
    :chosen(readers.map(reader => reader_id(@editor, reader_names[reader])))
  }

  serial_id = serial.map(it => copy @serial_ids[it])
  terms = Terms { serial_id, passes_each, expires_at: @hour_zero + 1h * expiry, note: "" }
  expect @editor.send(Server.gifts.give(to, terms)) == readers.size
  @gift_ids.push(@editor.send(Server.gifts.given())[0].id)
  @model.gifts.push(model.Gift { readers, serial, passes_each, expiry })
}

fn Game.wait(edit self, hours: Int) {
  for _ in 0..hours { @model.pass_an_hour() }
  is_down = @dice.below(4) == 0
  if is_down { kill() }
  move_clock(1h * hours)
  if is_down { start([]) }
  scenarios.wait(5s)

  // A session ends after 30 days, so everyone signs in again each week.
  if @model.now % (24 * 7) < hours {
    @editor = signed_in("admin")
    @readers = reader_names.map(name => signed_in(name))
  }
}

fn Game.change_terms(edit self, serial: Int) {
  (wait_hours, new_days) = (@one_of([1, 6, 7, 24, 48]), @one_of([0, 1, 3]))
  change_details(@editor, @serial_ids[serial], it => {
    (it.wait_hours, it.new_days) = (wait_hours, new_days)
  })

  @model.serials[serial].wait_hours = wait_hours
  @model.serials[serial].new_days = new_days
}

// Draws a run, which now and then is empty or goes past the end. Returns whether it can be opened.
fn Game.preview(edit self, serial: Int) -> Bool {
  last = @model.serials[serial].free_from.size + @one_of([1, 0, 0, 0, 0, -1, -1, -2, -3, -5])
  first = max(1, last + @one_of([1, 0, 0, 0, -1, -1, -1, -2, -3, -5]))
  run = model.Run { reader: @dice.below(@readers.size), serial, first, last }
  expected = @model.preview(run)
  asking = Server.runs.preview(runs.Run { serial_id: @serial_ids[serial], first, last })
  preview = @readers[run.reader].send(asking) catch e {
    expect expected is :invalid and e.kind == if last < first { :invalid } else { :not_found }
    return false
  }

  match preview {
    :already_open => expect expected is :already_open
    :short(_) => expect expected is :short
    :ready(plan) => {
      steps = plan.steps.map(step => model.Step { number: step.number, pass: @modeled(step.pass) })
      expect expected == :ready(steps)
      @shown.push(ShownPlan { run, steps, plan })
    }
  }

  preview is :ready(_)
}

fn Game.modeled(self, pass: runs.Pass) -> model.Pass {
  match pass {
    :free(expires_at) => model.Pass { expiry: @hour(expires_at), gift: none }
    :gift(gift) => model.Pass { expiry: @hour(gift.expires_at), gift: @gift_ids.find(gift.gift_id) }
  }
}

fn Game.confirm(edit self, position: Int) {
  ShownPlan { run, steps, plan } = copy @shown[position]
  confirming = Server.runs.confirm(Seen.of(plan))
  if @model.confirm(run, steps) {
    @readers[run.reader].send(confirming)
  } else {
    // A 500 would mean that only `State.rules` had stopped it.
    expect @readers[run.reader].send(confirming) fails e and e.message.contains("were spent.")
  }
}

// ## Comparing

fn Game.compare_screens(self) {
  for reader in 0..@readers.size {
    for serial in 0..@serial_ids.size {
      @compare_passes(reader, serial)
      @compare_episodes(reader, serial)
    }

    @compare_library(reader)
    expect @readers[reader].send(Server.wallet.history()).size == @model.spent_by(reader)
  }

  for serial in 0..@serial_ids.size { @compare_queue(serial) }

  expect @editor.send(Server.gifts.given()).reversed().map(gift => gift.spent)
    == List.filled_by(@gift_ids.size, gift => @model.spent_of(gift))
}

fn Game.compare_library(self, reader: Int) {
  for serial, card in @readers[reader].send(Server.library.shelf()).reversed() {
    posted = List.filled_by(@model.serials[serial].titles.size, i => i + 1)
    expect card.sample_count == posted.count(it => it <= @model.serials[serial].sample)
    expect card.opened_count == posted.count(it => @model.has_opened(reader, serial, it))
    expect card.open_count == posted.count(it => @model.is_open(reader, serial, it))
  }
}

fn Game.compare_queue(self, serial: Int) {
  drafts = @editor.send(Server.queues.of_serial(@serial_ids[serial])).drafts
  expect drafts.map(it => it.title) == @model.serials[serial].queue
  expect drafts.filter_map(it => @hour(try it.slot)) == @model.coming_slots(serial)
  for i, draft in drafts {
    expect draft.number == @model.serials[serial].titles.size + 1 + i
  }
}

fn Game.compare_passes(self, reader: Int, serial: Int) {
  listed = @readers[reader].send(Server.wallet.for_serial(@serial_ids[serial]))
  var held = List<model.Pass>()
  match listed.free {
    :ready(expires_at) => held.push(model.Pass { expiry: @hour(expires_at), gift: none })
    :waiting(until) => expect @hour(until) == @model.free_pass_due(reader, serial)
  }

  for gift in listed.gifts {
    pass = model.Pass { expiry: @hour(gift.expires_at), gift: @gift_ids.find(gift.id) }
    held.grow_by(gift.count, pass)
  }

  expect held.sorted_by(pass => pass.gift else -1)
    == @model.passes(reader, serial).sorted_by(pass => pass.gift else -1)
}

fn Game.compare_episodes(self, reader: Int, serial: Int) {
  library.SerialPage { episodes, coming, .. } =
    @readers[reader].send(Server.library.serial_page(@serial_ids[serial]))
  expect coming.map(it => (@hour(it.at), @hour(it.free_from)))
    == @model.coming_slots(serial)
      .first()
      .map(hour => (hour, hour + 24 * @model.serials[serial].new_days))

  sample = @model.serials[serial].sample
  expect episodes.all(episode => episode.is_sample == (episode.number <= sample))
  if coming is some(next) { expect next.is_sample == (episodes.size < sample) }

  free_from = @model.serials[serial].free_from
  expect episodes.map(episode => @hour(episode.free_from)) == free_from
  expect episodes.map(episode => episode.is_new) == free_from.map(hour => @model.now < hour)
  expect episodes.map(episode => episode.is_open)
    == List.filled_by(free_from.size, i => @model.is_open(reader, serial, i + 1))
}

fn Game.compare_texts(self) {
  for reader, client in @readers {
    for serial, serial_id in @serial_ids {
      for number in 1..=@model.serials[serial].free_from.size {
        is_kept = @model.has_opened(reader, serial, number)
        title = @model.serials[serial].titles[number - 1]
        expected: Text? = if is_kept { "The text of {title}." } else { none }
        expect client.send(Server.reading.text(serial_id, number)) == expected
      }
    }
  }
}
