// A slow, plain version of the rules in NOTES.md, which sequences.tests compares the server with.
// It shares no code with the server, and mustn't. Readers, serials and gifts are positions in a
// list, and times are whole hours. It keeps no counts or waits, but works them out from its
// history.

pub data Serial {
  wait_hours: Int,
  new_days: Int,
  sample: Int = 0,
  free_from: List<Int> = [],  // one per episode
  titles: List<Text> = [],    // likewise
  schedule: Schedule? = none,
  queue: List<Text> = [],  // the drafts' titles
}

// It goes by Tokyo's clocks, which never change. Day 0 is a Monday, and hour 0 is 18:00 on it.
pub data Schedule { weekdays: List<Int>, hour: Int, first_day: Int }

pub data Gift {
  readers: List<Int>,
  serial: Int?,
  passes_each: Int,
  expiry: Int,
  is_taken_back: Bool = false,
}

pub data Pass { expiry: Int, gift: Int? }  // A free pass has no gift.
pub data Run { reader: Int, serial: Int, first: Int, last: Int }
pub data Step { number: Int, pass: Pass }
pub type Preview = invalid | already_open | short | ready(List<Step>)

data Spending { reader: Int, serial: Int, number: Int, pass: Pass }
data Visit { reader: Int, serial: Int, number: Int }

pub type Model {
  pub now: Int = 0,
  pub serials: List<Serial>,  // All were created at hour 0.
  pub gifts: List<Gift> = [],
  history: List<Spending> = [],
  visits: List<Visit> = [],  // to episodes that were open then
}

pub fn Model.new(take serials: List<Serial>) -> Model { Model { serials } }

pub fn Model.post(edit self, serial: Int, title: Text) {
  free_from = @now + 24 * @serials[serial].new_days
  @serials[serial].free_from.push(free_from)
  @serials[serial].titles.push(title)
  @serials[serial].queue.retain(it => it != title)
}

fn Model.is_slot(self, serial: Int, hour: Int) -> Bool {
  schedule = @serials[serial].schedule else return false
  (day, clock) = ((hour + 18) / 24, (hour + 18) % 24)
  schedule.first_day <= day and schedule.weekdays.has(day % 7) and clock == schedule.hour
}

pub fn Model.pass_an_hour(edit self) {
  @now += 1
  for serial in 0..@serials.size {
    if @is_slot(serial, @now) and not @serials[serial].queue.is_empty() {
      @post(serial, copy @serials[serial].queue[0])
    }
  }
}

// Gives the hour at which each queued draft would be posted.
pub fn Model.coming_slots(self, serial: Int) -> List<Int> {
  var slots = List<Int>(), hour = @now
  while @serials[serial].schedule is not none and slots.size < @serials[serial].queue.size {
    hour += 1
    if @is_slot(serial, hour) { slots.push(hour) }
  }

  slots
}

pub fn Model.has_opened(self, reader: Int, serial: Int, number: Int) -> Bool {
  @history.any(it => it.reader == reader and it.serial == serial and it.number == number)
    or @visits.has(Visit { reader, serial, number })
}

pub fn Model.is_open(self, reader: Int, serial: Int, number: Int) -> Bool {
  number <= @serials[serial].sample or @has_opened(reader, serial, number)
}

// Returns whether the reader may then have its text.
pub fn Model.visit(edit self, reader: Int, serial: Int, number: Int) -> Bool {
  if number > @serials[serial].titles.size or not @is_open(reader, serial, number) { return false }
  @visits.push(Visit { reader, serial, number })
  true
}

pub fn Model.spent_by(self, reader: Int) -> Int { @history.count(it => it.reader == reader) }

pub fn Model.spent_of(self, gift: Int) -> Int { @history.count(it => it.pass.gift == gift) }

// A reader's next free pass is due when the last one that they spent would have expired.
pub fn Model.free_pass_due(self, reader: Int, serial: Int) -> Int {
  spent =
    @history.last_where(it => it.reader == reader and it.serial == serial and it.pass.gift is none)
  spent?.pass.expiry else 0
}

// Lists each pass that a reader could spend on a serial, in the order that they're to be spent.
pub fn Model.passes(self, reader: Int, serial: Int) -> List<Pass> {
  var passes = List<Pass>(), free_expiry = @free_pass_due(reader, serial)
  if free_expiry <= @now {
    while free_expiry <= @now { free_expiry += @serials[serial].wait_hours }
    passes.push(Pass { expiry: free_expiry, gift: none })
  }

  for scope in [some(serial), none] {
    for id, gift in @gifts {
      if gift.serial != scope or not gift.readers.has(reader) { continue }
      if gift.is_taken_back or gift.expiry <= @now { continue }
      spent = @history.count(it => it.reader == reader and it.pass.gift == id)
      for _ in spent..gift.passes_each { passes.push(Pass { expiry: gift.expiry, gift: id }) }
    }
  }

  passes.sorted_by(pass => pass.expiry)
}

pub fn Model.preview(self, run: Run) -> Preview {
  free_from = @serials[run.serial].free_from
  if not (1 <= run.first <= run.last <= free_from.size) { return :invalid }

  var locked = List<Int>()
  for number in run.first..=run.last {
    if not @is_open(run.reader, run.serial, number) { locked.push(number) }
  }

  if locked.is_empty() { return :already_open }
  first_older = locked.find_where(number => free_from[number - 1] <= @now)
  var passes = @passes(run.reader, run.serial)
  if first_older is none { passes.retain(pass => pass.gift is not none) }
  if passes.size < locked.size { return :short }

  passes.truncate(locked.size)
  if passes.find_where(pass => pass.gift is none) is some(position) {
    free = passes.remove(position)
    passes.insert(first_older else never, free)
  }

  :ready(List.filled_by(locked.size, i => Step { number: locked[i], pass: passes[i] }))
}

// Returns whether the run was opened.
pub fn Model.confirm(edit self, run: Run, steps: List<Step>) -> Bool {
  if @preview(run) != :ready(steps) { return false }
  for step in steps {
    @history.push(Spending {
      reader: run.reader,
      serial: run.serial,
      number: step.number,
      pass: step.pass,
    })
  }

  true
}
