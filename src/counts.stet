// How much a writer has on hand in one exchange, by which the desk ranks them and a call is kept
// from them.
part of state

// These include any assignments whose recipient has left.
pub data Workload { unfinished: Int, delivered: Int, dropped: Int }

pub fn State.workload(self, desk: Desk, writer_id: Str) -> Workload {
  claim result.unfinished == @unfinished_count(desk.exchange_id, writer_id)
  claim result.delivered == @delivered_count(desk.exchange_id, writer_id)
  claim result.dropped == @dropped_count(desk.exchange_id, writer_id)

  held = @assigned_to(writer_id)
  Workload {
    unfinished: @unfinished_among(held, desk.exchange_id),
    delivered: held.count(((place, _)) => place.0 == desk.exchange_id and @stories.has(place)),
    dropped: @dropped_by(writer_id).count(((_, it)) => it.place.0 == desk.exchange_id),
  }
}

fn State.readiness(self, member_id: Str, exchange_id: Str, now: Moment) -> Readiness {
  claim result.willing == (@entry_row((exchange_id, member_id))?.willing else [])
  claim result.unfinished == @unfinished_count(exchange_id, member_id)
  claim result.hand_backs == @hand_back_count(exchange_id, member_id)
  claim result.is_overdue == has_overdue(self, exchange_id, member_id, now)

  entry = @entries.get((exchange_id, member_id)) else Entry {}
  held = @assigned_to(member_id)
  Readiness {
    willing: entry.willing.map(topic => Text(topic)),
    unfinished: @unfinished_among(held, exchange_id),
    hand_backs: @hand_backs(member_id, exchange_id),
    is_overdue: held.any(
      ((place, it)) => place.0 == exchange_id and not @stories.has(place) and it.due <= now
    ),
  }
}

fn State.hand_backs(self, member_id: Str, exchange_id: Str) -> Size {
  claim result == @hand_back_count(exchange_id, member_id)

  @dropped_by(member_id)
    .count(((_, it)) => it.place.0 == exchange_id and it.reason is :handed_back | :offered_again)
}

fn State.unfinished_among(self, held: [(Place, Assignment)], exchange_id: Str) -> Int {
  held.count(((place, _)) => place.0 == exchange_id and not @stories.has(place))
}
