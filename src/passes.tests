fn hour(number: u8) -> Moment { Moment.epoch() + 1h * Int(number) }

fn gift(id: Str, expiry_hour: u8, is_for_any_serial: Bool = false) -> GiftPass {
  GiftPass { gift_id: id, expires_at: hour(expiry_hour), is_for_any_serial }
}

// Names the chosen passes, in the order of their episodes.
fn names_chosen(locked: [Age], free_until: u8?, gifts: List<GiftPass>) -> Text {
  wallet = Wallet { free_pass_expiry: free_until.map(it => hour(it)), gifts }
  chosen = choose(locked, wallet) else return "refused"
  chosen.map(pass => if pass is :gift(given) { copy given.gift_id } else { Text("free") }).join(" ")
}

test "a free pass arrives with each period, and lasts until the next" {
  expect free_pass_expiry(hour(10), 24, hour(10) - 1ms) is none
  expect free_pass_expiry(hour(10), 24, hour(10)) == hour(34)
  expect free_pass_expiry(hour(10), 24, hour(34) - 1ms) == hour(34)
  expect free_pass_expiry(hour(10), 24, hour(34)) == hour(58)
  expect free_pass_expiry(hour(10), 24, hour(100)) == hour(106)
}

expect age(hour(5), hour(5) - 1ms) is :new and age(hour(5), hour(5)) is :older

test "whichever pass expires first is spent" {
  gifts: List<GiftPass> = [gift("late", 9), gift("soon", 3)]
  expect names_chosen([:older], 2, gifts) == "free"
  expect names_chosen([:older], 4, gifts) == "soon"
  expect names_chosen([:older, :older], 4, gifts) == "free soon"
  expect names_chosen([:older, :older], 10, gifts) == "soon late"
}

test "the only gift is kept for the new episode, though it expires first" {
  expect names_chosen([:older, :new], 9, [gift("soon", 1)]) == "free soon"
  expect names_chosen([:new, :older], 9, [gift("soon", 1)]) == "soon free"
}

test "a free pass is no help with new episodes" {
  expect names_chosen([:new], 1, [gift("late", 9)]) == "late"
  expect names_chosen([:new, :new], 1, [gift("late", 9)]) == "refused"
}

test "in a tie, the pass with fewer uses goes first" {
  gifts: List<GiftPass> = [gift("any", 5, is_for_any_serial: true), gift("this", 5)]
  expect names_chosen([:older], 5, gifts) == "free"
  expect names_chosen([:new], 5, gifts) == "this"
}

// Tries every way to hand out the passes, which are each an expiry and whether it's free. Returns
// the sorted expiries of the way that's soonest.
fn best_by_search(locked: [Age], held: [(Moment, Bool)]) -> List<Moment>? {
  first = locked.first() else return List<Moment>()
  var ways = List<List<Moment>>()
  for i, (expiry, is_free) in held {
    if is_free and first is :new { continue }
    var way = best_by_search(locked[1..], held[..i] + held[i + 1..]) else continue
    way.push(expiry)
    ways.push(way.sorted())
  }

  ways.min()
}

// The hours are few so that ties are common, and the lists are short so that the search ends.
type FewHours = u8 where it <= 4
type ShortRun = List<Age> where it.size <= 5
type FewGifts = List<FewHours> where it.size <= 5

test "the choice is as good as the best of every way" (
  locked: ShortRun,
  free: FewHours?,
  expiries: FewGifts,
) {
  var held = expiries.map(it => (hour(it), false))
  if free is some(until) { held.push((hour(until), true)) }
  gifts = expiries.map(it => gift("{it}", it))
  chosen = choose(locked, Wallet { free_pass_expiry: free.map(it => hour(it)), gifts })
  expect chosen.map(passes => passes.map(it => it.expiry()).sorted())
    == best_by_search(locked, held)
}
