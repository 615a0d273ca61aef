// The only ways to change the private tables. Each refuses what the rules forbid, in words that a
// person would understand.
part of state

// ## Entries

// Saves the caller's entry, or removes it if that's none.
pub fn State.set_entry(edit self, tx: Tx, exchange_id: Str, take entry: Entry?) {
  place: Place = (exchange_id, tx.user_id)
  request = entry?.request
  if request is not none and @seats.has(place) {
    fail calls.invalid("You've seen this exchange's desk, so you can't ask for a story in it.")
  }

  if request != @request_at(place) {
    if request is not none and @exchange(exchange_id).has_opened(tx.now) {
      fail calls.invalid("This exchange has opened, so it isn't taking requests.")
    }
  }

  if entry is some(kept) { @entries.put(place, kept) } else { @entries.remove(place) }
}

// ## The desk

pub fn State.take_seat(edit self, tx: Tx, exchange_id: Str) {
  place: Place = (exchange_id, tx.user_id)
  if @request_at(place) is not none {
    fail calls.forbidden("You've asked for a story here, and the desk would spoil the surprise.")
  }

  if not @seats.has(place) { @seats.insert(place, Seat { taken_at: tx.now }) }
}
