// What the desk shows: how each request is getting on, and how busy each writer is.
import unicode
import ./account { name_of }
import ./rescue { Need, Progress, Standing, Writer }
import ./rows { Entry, Handover, HandoverReason, Request }
import ./state { Desk, State, Workload }

const shortlist_size = 3

// All that a moderator's decision about a request depends on. The page passes it back, and the
// decision is refused if any of it has changed.
pub data Slot { recipient_id: Text, topic: Text, assignment_id: Text?, due: Moment? }

pub data FormerWriter { id: Text, name: Text, reason: HandoverReason }

// `shortlist` has the best suggestions for an uncovered request, out of `willing_count`.
pub data Case {
  slot: Slot,
  recipient: Text,
  wishes: Text,
  standing: Standing,
  writer_id: Text?,
  writer: Text?,
  former_writers: List<FormerWriter>,
  shortlist: List<Writer> = [],
  willing_count: Int = 0,
}

// The cases are in order of urgency, and the writers in order of name.
pub data Board { cases: List<Case>, writers: List<Writer> }

pub fn Case.need(self) -> Need {
  var passed_over = @former_writers.filter(it => it.reason is :handed_back).map(it => it.id)
  if @writer_id is some(id) { passed_over.push(id) }
  Need { recipient_id: @slot.recipient_id, topic: @slot.topic, passed_over }
}

pub fn survey(db: State, desk: Desk, now: Moment) -> Board {
  entries = db.all_entries(desk).filter(((id, _)) => not db.departed.has(id))
  var cases = entries.filter_map(((id, _)) => case_of(db, desk, id, now))
  var writers = entries.map(((id, entry)) => writer_of(db, desk, id, entry))
  writers.sort_by(it => unicode.name_key(it.name))
  cases.sort_by(it => (Int(it.standing), it.slot.due else now, unicode.name_key(it.recipient)))

  for edit case in cases {
    if not case.standing.is_uncovered() { continue }
    case.shortlist = rescue.suggest(writers, case.need())
    case.willing_count = case.shortlist.size
    case.shortlist.truncate(shortlist_size)
  }

  Board { cases, writers }
}

// Returns none if that member hasn't asked for a story.
pub fn case_of(db: State, desk: Desk, recipient_id: Str, now: Moment) -> Case? {
  file = try db.case_file(desk, recipient_id)
  assignment = file.assignment
  progress = assignment.map(it => Progress {
    due: it.due,
    is_delivered: file.is_delivered,
    has_writer_left: db.departed.has(it.writer_id),
  })

  Case {
    slot: Slot {
      recipient_id,
      topic: file.request.topic,
      assignment_id: assignment?.id,
      due: assignment?.due,
    },
    recipient: name_of(db, recipient_id),
    wishes: file.request.wishes,
    standing: rescue.standing(progress, not file.handovers.is_empty(), now),
    writer_id: assignment?.writer_id,
    writer: assignment.map(it => name_of(db, it.writer_id)),
    former_writers: file.handovers.map(it => {
      FormerWriter { id: it.writer_id, name: name_of(db, it.writer_id), reason: it.reason }
    }),
  }
}

fn writer_of(db: State, desk: Desk, id: Str, entry: Entry) -> Writer {
  Workload { unfinished, delivered, dropped } = db.workload(desk, id)
  Writer {
    id,
    name: name_of(db, id),
    willing: entry.willing.map(topic => Text(topic)),
    has_request: entry.request is not none,
    unfinished,
    delivered,
    dropped,
  }
}
