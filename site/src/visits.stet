// What the page saves because a reader has gone to an episode.
import calls { CallError }
import uuid

// These are src/reading.stet's mutations, as plain requests. If the page called them through
// `Server`, a reload would warn of an unsaved change, though the reader has made none.
port Reading at "/_calls/reading" {
  open_sample(serial_id: Str, number: Int, header idempotency_key: Str) within 5s
    at "POST /open_sample"

  set_bookmark(serial_id: Str, number: Int, header idempotency_key: Str) within 5s
    at "POST /set_bookmark"
}

// Returns whether the reader is known to have opened it. They are waiting, so this soon gives up.
pub fn open_sample(serial_id: Str, number: Int) -> Bool {
  key = new_key()
  outcome = await send(tries: 3, () => await Reading.open_sample(serial_id, number, key))
  Server.refresh()
  outcome is :saved
}

data Bookmark { serial_id: Text, number: Int, request_key: Text }

// A bookmark that got no answer, and so may still be on its way.
var in_doubt: Bookmark? = none

// Each is only sent once the one before has been answered, or a late one would move the bookmark
// back. One that's lost isn't worth interrupting the story for.
pub action save_bookmark(serial_id: Text, number: Int) {
  queue if running

  if @in_doubt is some(earlier) and not await is_answered(copy earlier) { return }
  latest = Bookmark { serial_id, number, request_key: new_key() }
  @in_doubt = if await is_answered(latest) { none } else { latest }
}

fn is_answered(bookmark: Bookmark) -> Bool {
  Bookmark { serial_id, number, request_key } = bookmark
  outcome = await send(tries: 7, () => await Reading.set_bookmark(serial_id, number, request_key))
  outcome is not :unknown
}

// The server carries out only one of the requests that have the same key.
fn new_key() -> Text { "{uuid.v4(Random.bytes(16))}" }

type Outcome = saved | refused | unknown

// The pause between tries begins at half a second, and doubles.
fn send(tries: Int, request: fn() fails CallError) -> Outcome {
  for attempt in 0..tries {
    if attempt > 0 { await sleep(250ms * 2.pow(attempt)) }
    await request() catch error {
      if error.kind is :unreachable | :uncertain { continue }
      return :refused
    }

    return :saved
  }

  :unknown
}
