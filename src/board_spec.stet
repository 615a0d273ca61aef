// What the desk has to show, in terms of the saved rows. The claims in board.stet and desk.stet use
// these. They share no helper with the code that they judge.
import ./board { Case }
import ./rescue { Writer }
import ./rows { Place }
import ./state { State }

// The board lists each request once, apart from those of members who have left.
pub spec fn lists_everyone(db: State, exchange_id: Text, cases: [Case]) -> Bool {
  cases.all_distinct(it => it.slot.recipient_id)
    and (every it in cases { expects_story(db, (exchange_id, it.slot.recipient_id)) })
    and every id: Text {
      if expects_story(db, (exchange_id, id)) {
        any it in cases { it.slot.recipient_id == id }
      }
    }
}

pub spec fn expects_story(db: State, place: Place) -> Bool {
  db.entry_row(place)?.request is not none and db.departed.row(place.1) is none
}

pub spec fn has_true_standing(db: State, exchange_id: Text, now: Moment, case: Case) -> Bool {
  place: Place = (exchange_id, case.slot.recipient_id)
  (case.standing is :writing | :delivered) == is_covered(db, place, now)
    and (case.standing is :delivered) == (is_covered(db, place, now) and db.has_story(place))
}

pub spec fn is_covered(db: State, place: Place, now: Moment) -> Bool {
  db.assignment_row(place) is some(it)
    and (db.has_story(place) or (now < it.due and db.departed.row(it.writer_id) is none))
}

pub spec fn could_step_in(db: State, place: Place, writer_id: Text) -> Bool {
  db.entry_row(place)?.request is some(request)
    and db.entry_row((place.0, writer_id)) is some(entry)
    and entry.willing.has(request.topic)
    and writer_id != place.1
    and db.departed.row(writer_id) is none
    and not is_passed_over(db, place, writer_id)
}

pub spec fn is_passed_over(db: State, place: Place, writer_id: Text) -> Bool {
  db.assignment_row(place)?.writer_id == writer_id
    or was_handed_back(db, place, writer_id)
    or was_sent_back(db, place, writer_id)
}

// Whether this writer has handed back the request that's there now, and hasn't offered again.
pub spec fn was_handed_back(db: State, place: Place, writer_id: Text) -> Bool {
  any id: Text {
    db.handover_row(id) is some(it)
      and it.place == place
      and (it.topic is none or it.topic == db.entry_row(place)?.request?.topic)
      and it.writer_id == writer_id
      and it.reason is :handed_back
  }
}

// Whether this recipient has ever sent back a story of this writer's, in this exchange.
pub spec fn was_sent_back(db: State, place: Place, writer_id: Text) -> Bool {
  any id: Text {
    db.handover_row(id) is some(it)
      and it.place == place
      and it.writer_id == writer_id
      and it.reason is :sent_back
  }
}

// They could all step in, and come in order of how many unfinished assignments they really have.
pub spec fn is_ranked(db: State, place: Place, writers: [Writer]) -> Bool {
  writers.all_distinct(it => it.id)
    and (every it in writers {
      could_step_in(db, place, it.id) and it.unfinished == db.unfinished_count(place.0, it.id)
    })
    and every i in 1..writers.size { writers[i - 1].unfinished <= writers[i].unfinished }
}

pub spec fn is_full_ranking(db: State, place: Place, writers: [Writer]) -> Bool {
  is_ranked(db, place, writers) and every id: Text {
    if could_step_in(db, place, id) {
      any it in writers { it.id == id }
    }
  }
}

pub spec fn has_true_shortlist(db: State, exchange_id: Text, case: Case) -> Bool {
  (case.standing is :writing | :delivered)
    or is_shortlist(db, (exchange_id, case.slot.recipient_id), case.shortlist)
}

// Someone who could step in is only left out for three who are no busier.
pub spec fn is_shortlist(db: State, place: Place, writers: [Writer]) -> Bool {
  is_ranked(db, place, writers) and every id: Text {
    if could_step_in(db, place, id) {
      (any it in writers { it.id == id })
        or (writers.size == 3 and writers[2].unfinished <= db.unfinished_count(place.0, id))
    }
  }
}

// ## Steps on the way

// These are the exchange's present members, each with their own ticks and count.
pub spec fn is_roster(db: State, exchange_id: Text, writers: [Writer]) -> Bool {
  writers.all_distinct(it => it.id)
    and (every it in writers { is_true_writer(db, exchange_id, it) })
    and every id: Text {
      if db.entry_row((exchange_id, id)) is not none and db.departed.row(id) is none {
        any it in writers { it.id == id }
      }
    }
}

pub spec fn is_true_writer(db: State, exchange_id: Text, writer: Writer) -> Bool {
  db.entry_row((exchange_id, writer.id)) is some(entry)
    and writer.willing == entry.willing
    and writer.unfinished == db.unfinished_count(exchange_id, writer.id)
    and db.departed.row(writer.id) is none
}

pub spec fn has_true_need(db: State, exchange_id: Text, case: Case) -> Bool {
  place: Place = (exchange_id, case.slot.recipient_id)
  db.entry_row(place)?.request is some(request)
    and request.topic == case.slot.topic
    and every id: Text { passes_over(case, id) == is_passed_over(db, place, id) }
}

pub spec fn passes_over(case: Case, writer_id: Text) -> Bool {
  case.writer_id == writer_id or any it in case.former_writers {
    it.id == writer_id and it.reason is :handed_back | :sent_back
  }
}
