// Gives out the first assignments all at once, so that everyone who asks for a story writes one.
import calls { Seen }
import random
import server/backend { Now, Tx, User }
import ./board { Board, Slot }
import ./matching
import ./state { State }

pub data Pair { slot: Slot, recipient: Text, topic_name: Text, writer_id: Text, writer: Text }

// Pairs the requests that have never had a writer with the members who have never had an
// assignment. The page picks `shuffle` at random, so that nobody can work out their writer from the
// names.
export query proposal(
  user: User,
  db: State,
  now: Now,
  exchange_id: Text,
  shuffle: Int,
) -> List<Pair> {
  pair_off(board.survey(db, db.desk(user, exchange_id), now), shuffle)
}

fn pair_off(survey: Board, shuffle: Int) -> List<Pair> {
  cases = survey.cases.filter(it => it.standing is :unassigned)
  var writers =
    survey.writers.filter(it => it.has_request and it.unfinished + it.delivered + it.dropped == 0)
  var chance = random.new(u64.wrap(shuffle))
  chance.shuffle(edit writers)

  taken = matching.pair_up(writers, cases.map(it => it.need()))
  var pairs = List<Pair>()
  for need, case in cases {
    writer = writers[taken.find(some(need)) else continue]
    pairs.push(Pair {
      slot: case.slot,
      recipient: case.recipient,
      topic_name: case.topic_name,
      writer_id: writer.id,
      writer: writer.name,
    })
  }

  pairs
}

export mutation accept(
  user: User,
  edit db: State,
  edit tx: Tx,
  exchange_id: Text,
  shuffle: Int,
  seen: Seen<List<Pair>>,
  due: Moment,
) {
  desk = db.desk(user, exchange_id)
  pairs = proposal(user, db, tx.now, exchange_id, shuffle)
  seen.check_unchanged(pairs)
  for pair in pairs {
    // Nobody is replaced.
    invariant every id: Text { identical(db.handover_row(id), (old db).handover_row(id)) }

    db.assign_first_writer(edit tx, desk, pair.slot.recipient_id, pair.writer_id, due)
  }
}
