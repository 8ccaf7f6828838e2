// What the page saves because a reader has gone to an episode.
import calls { CallError }
import uuid

// These are src/reading.stet's mutations, as plain requests. If the page called them through
// `Server`, a reload would warn of an unsaved change, though the reader has made none.
port Reading at "/_calls/reading" {
  open_sample(serial_id: Str, number: Int, header idempotency_key: Str) within 5s
    at "POST /open_sample"
}

// Returns whether it's now known to be open. The reader is waiting, so this soon gives up.
pub fn open_sample(serial_id: Str, number: Int) -> Bool {
  key = new_key()
  outcome = await send(tries: 3, () => await Reading.open_sample(serial_id, number, key))
  Server.refresh()
  outcome is :saved
}

// The server carries out only one of the requests that have the same key.
fn new_key() -> Text { "{uuid.v4(Random.bytes(16))}" }

type Outcome = saved | refused | unknown

// The pause between tries begins at half a second, and doubles.
fn send(tries: Int, request: fn() fails CallError) -> Outcome {
  for attempt in 0..tries {
    if attempt > 0 { await sleep(250ms * 2.pow(attempt)) }
    await request() catch error {
      if error.kind is :unreachable | :uncertain { continue }
      return :refused
    }

    return :saved
  }

  :unknown
}
