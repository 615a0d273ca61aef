// What the desk shows: how each request is getting on, and how busy each writer is. Every name
// here comes from `desk_name`, so it may have an address after it.
part board_lemmas

import unicode
import ../share/standing { Standing }
import ../share/texts { TopicId }
import ./board_spec {
  could_step_in, has_true_need, has_true_shortlist, has_true_standing, is_full_ranking, is_ranked,
  is_roster, lists_everyone, passes_over,
}
import ./rescue { Need, Progress, Writer }
import ./rows { Call, Entry, HandoverReason }
import ./state { Desk, State, Workload }

const shortlist_size = 3

// All that a moderator's decision about a request depends on. The page passes it back, and the
// decision is refused if any of it has changed.
pub data Slot { recipient_id: Text, topic: TopicId, assignment_id: Text?, due: Moment? }

pub data FormerWriter { id: Text, name: Text, reason: HandoverReason }

// A request's last call for volunteers, unless that closed before its deadline.
pub type LastCall = open(id: Text, due: Moment) | unanswered(due: Moment)

// `shortlist` has the best suggestions for an uncovered request, out of `willing_count`.
pub data Case {
  slot: Slot,
  recipient: Text,
  topic_name: Text,
  wishes: Text,
  standing: Standing,
  writer_id: Text?,
  writer: Text?,
  former_writers: List<FormerWriter>,
  call: LastCall? = none,
  shortlist: List<Writer> = [],
  willing_count: Int = 0,
}

// The cases are in order of urgency, and the writers in order of name.
pub data Board { cases: List<Case>, writers: List<Writer>, uncalled: List<Slot> }

pub fn Case.need(self) -> Need {
  claim every other: Text { result.passed_over.has(other) == passes_over(self, other) }

  var passed_over =
    @former_writers.filter(it => it.reason is :handed_back | :sent_back).map(it => it.id)
  if @writer_id is some(id) { passed_over.push(id) }
  Need { recipient_id: @slot.recipient_id, topic: @slot.topic, passed_over }
}

pub fn survey(db: State, desk: Desk, now: Moment) -> Board {
  claim lists_everyone(db, desk.exchange_id, result.cases)
  claim every it in result.cases { has_true_standing(db, desk.exchange_id, now, it) }
  claim every it in result.cases { has_true_shortlist(db, desk.exchange_id, it) }
  claim is_roster(db, desk.exchange_id, result.writers)

  writers = roster(db, desk)
  cases = all_cases(db, desk, now)
  Board { cases: cases.map(it => with_shortlist(it, writers)), writers, uncalled: uncalled(cases) }
}

// Those in need of rescue that have no open call. They go by id, so that a change of name doesn't
// put a screen out of date.
pub fn uncalled(cases: [Case]) -> List<Slot> {
  cases
    .filter(it => it.standing.needs_rescue())
    .filter(it => it.call is not some(:open(_, _)))
    .map(it => it.slot)
    .sorted_by(it => it.recipient_id[..])
}

pub fn roster(db: State, desk: Desk) -> List<Writer> {
  claim is_roster(db, desk.exchange_id, result)

  entries = present_entries(db, desk)
  prove entries.all_distinct(it => it.0)
  writers = entries.map(((id, entry)) => writer_of(db, desk, id, entry))
  prove writers.all_distinct(it => it.id)
  writers.sorted_by(it => unicode.name_key(it.name))
}

pub fn all_cases(db: State, desk: Desk, now: Moment) -> List<Case> {
  claim lists_everyone(db, desk.exchange_id, result)
  claim every it in result { has_true_standing(db, desk.exchange_id, now, it) }
  claim every it in result { has_true_need(db, desk.exchange_id, it) }

  entries = present_entries(db, desk).filter(((_, entry)) => entry.request is not none)
  prove entries.all_distinct(it => it.0)
  cases = entries.map(((id, _)) => case_of(db, desk, id, now) else panic("they have a request"))
  prove cases.all_distinct(it => it.slot.recipient_id)
  cases.sorted_by(it => (Int(it.standing), it.slot.due else now, unicode.name_key(it.recipient)))
}

fn present_entries(db: State, desk: Desk) -> List<(Text, Entry)> {
  db.all_entries(desk).filter(((id, _)) => not db.departed.has(id))
}

fn with_shortlist(case: Case, writers: [Writer]) -> Case {
  claim result.slot == case.slot and result.standing == case.standing
  claim every db: State {
    every id: Text {
      if is_roster(db, id, writers) and has_true_need(db, id, case) {
        has_true_shortlist(db, id, result)
      }
    }
  }

  if not case.standing.is_uncovered() { return case }
  ranked = substitutes(case, writers)

  // This is a copy, since a list that's cut short keeps its room, and there's one for each request.
  shortlist: List<Writer> = ranked[..min(shortlist_size, ranked.size)]
  Case { ..case, shortlist, willing_count: ranked.size }
}

pub fn substitutes(case: Case, writers: [Writer]) -> List<Writer> {
  claim every db: State {
    every id: Text {
      if is_roster(db, id, writers) and has_true_need(db, id, case) {
        is_full_ranking(db, (id, case.slot.recipient_id), result)
      }
    }
  }

  need = case.need()
  ranked = rescue.suggest(writers, need)
  prove every db: State {
    every id: Text {
      if is_roster(db, id, writers) and has_true_need(db, id, case) {
        is_full_ranking(db, (id, case.slot.recipient_id), ranked)
      }
    }
  } by {
    prove every it in writers {
      it.can_take(need) == could_step_in(db, (id, case.slot.recipient_id), it.id)
    }

    prove is_ranked(db, (id, case.slot.recipient_id), ranked)
  }

  ranked
}

// Returns none if that member hasn't asked for a story.
pub fn case_of(db: State, desk: Desk, recipient_id: Str, now: Moment) -> Case? {
  claim (result is none) == (db.entry_row((desk.exchange_id, recipient_id))?.request is none)
  claim if result is some(case) {
    case.slot.recipient_id == recipient_id
      and has_true_standing(db, desk.exchange_id, now, case)
      and has_true_need(db, desk.exchange_id, case)
  }

  file = try db.case_file(desk, recipient_id)
  assignment = file.assignment
  progress = assignment.map(it => Progress {
    due: it.due,
    is_delivered: file.is_delivered,
    has_writer_left: db.departed.has(it.writer_id),
  })

  Case {
    slot: Slot {
      recipient_id,
      topic: file.request.topic,
      assignment_id: assignment?.id,
      due: assignment?.due,
    },
    recipient: db.desk_name(desk, recipient_id),
    topic_name: desk.exchange.topic_name(file.request.topic),
    wishes: file.request.wishes,
    standing: rescue.standing(progress, file.handovers.last()?.reason, now),
    writer_id: assignment?.writer_id,
    writer: assignment.map(it => db.desk_name(desk, it.writer_id)),
    former_writers: file.handovers.map(it => {
      FormerWriter { id: it.writer_id, name: db.desk_name(desk, it.writer_id), reason: it.reason }
    }),
    call: last_call(file.call, now),
  }
}

fn last_call(latest: Call?, now: Moment) -> LastCall? {
  call = try latest
  if call.is_open(now) { return some(:open(call.id, call.due)) }
  if call.went_unanswered(now) { some(:unanswered(call.due)) } else { none }
}

fn writer_of(db: State, desk: Desk, id: Str, entry: Entry) -> Writer {
  claim result.id == id and result.willing == entry.willing
  claim result.unfinished == db.unfinished_count(desk.exchange_id, id)

  Workload { unfinished, delivered, dropped } = db.workload(desk, id)
  Writer {
    id,
    name: db.desk_name(desk, id),
    willing: entry.willing.map(topic => Text(topic)),
    has_request: entry.request is not none,
    unfinished,
    delivered,
    dropped,
  }
}
