// Proves that a user's replies depend only on what knowledge.stet says they may know. Each function
// makes the same call on any two states that look alike to the user, and compares the outcomes.
// Nothing calls this code. Add a function for each new export that reads the private tables.
import calls { Edit, Seen }
import server/backend { Now, Staff, Tx, User }
import ./board
import ./desk
import ./entries
import ./exchanges
import ./first_round
import ./gifts
import ./state { State, look_alike }
import ./volunteers
import ./writing

pub type Proof = ProofOnly<Bool>

// A refusal can give a secret away too.
type Outcome<T, E> = replied(T) | refused(E)

fn outcome<T, E>(call: fn() -> T fails E) -> Outcome<T, E> {
  :replied(call() catch refusal { return :refused(refusal) })
}

fn agree<T, E>(a: State, b: State, query: fn(State) -> T fails E) -> Proof {
  (first, second) = (outcome(() => query(a)), outcome(() => query(b)))
  proof_only(identical(first, second))
}

// ## Queries

pub fn gift(a: State, b: State, user: User, now: Now, id: Text) -> Proof fails nothing {
  proved require look_alike(a, b, user.id, now)
  claim result

  agree(a, b, db => gifts.open(user, db, now, id))
}

pub fn entry(a: State, b: State, user: User, now: Now, id: Text) -> Proof fails nothing {
  proved require look_alike(a, b, user.id, now)
  claim result

  agree(a, b, db => entries.mine(user, db, id))
}

pub fn overview(a: State, b: State, user: User, now: Now, id: Text) -> Proof fails nothing {
  proved require look_alike(a, b, user.id, now)
  claim result

  proof state.same_calls(a, b, user, id, now)
  agree(a, b, db => exchanges.one(user, db, now, id))
}

pub fn overviews(a: State, b: State, user: User, now: Now) -> Proof fails nothing {
  proved require look_alike(a, b, user.id, now)
  claim result

  rows = a.exchanges.all().to_list()
  prove every (id, exchange) in rows {
    if exchanges.overview(user, a, now, id, exchange) returns first {
      if exchanges.overview(user, b, now, id, exchange) returns second { identical(first, second) }
    }
  } by {
    state.same_calls(a, b, user, id, now)
  }

  agree(a, b, db => exchanges.list(user, db, now))
}

pub fn assignments(a: State, b: State, user: User, now: Now) -> Proof fails nothing {
  proved require look_alike(a, b, user.id, now)
  claim result

  proof state.same_own_rows(a, b, user, now)
  agree(a, b, db => writing.mine(user, db, now))
}

pub fn assignment(a: State, b: State, user: User, now: Now, id: Text) -> Proof fails nothing {
  proved require look_alike(a, b, user.id, now)
  claim result

  proof state.same_own_rows(a, b, user, now)
  agree(a, b, db => writing.one(user, db, now, id))
}

pub fn manuscript(a: State, b: State, user: User, now: Now, id: Text) -> Proof fails nothing {
  proved require look_alike(a, b, user.id, now)
  claim result

  agree(a, b, db => writing.manuscript(user, db, id))
}

pub fn survey(a: State, b: State, user: User, now: Now, id: Text) -> Proof fails nothing {
  proved require look_alike(a, b, user.id, now)
  claim result

  if outcome(() => a.desk(user, id)) is :replied(seat) {
    proof board.same_survey(a, b, seat, now)
  }

  agree(a, b, db => desk.survey(user, db, now, id))
}

pub fn suggestions(a: State, b: State, user: User, now: Now, id: Text, recipient_id: Text) -> Proof
    fails nothing {
  proved require look_alike(a, b, user.id, now)
  claim result

  if outcome(() => a.desk(user, id)) is :replied(seat) {
    proof board.same_case(a, b, seat, recipient_id, now)
    proof board.same_roster(a, b, seat)
  }

  agree(a, b, db => desk.suggestions(user, db, now, id, recipient_id))
}

pub fn proposal(a: State, b: State, user: User, now: Now, id: Text, shuffle: Int) -> Proof
    fails nothing {
  proved require look_alike(a, b, user.id, now)
  claim result

  if outcome(() => a.desk(user, id)) is :replied(seat) {
    proof board.same_survey(a, b, seat, now)
  }

  agree(a, b, db => first_round.proposal(user, db, now, id, shuffle))
}

pub fn open_calls(a: State, b: State, user: User, now: Now, id: Text) -> Proof fails nothing {
  proved require look_alike(a, b, user.id, now)
  claim result

  proof state.same_shown_calls(a, b, user, id, now)
  agree(a, b, db => volunteers.open_calls(user, db, now, id))
}

// ## Mutations

type Write<T, E> = fn(edit State, edit Tx) -> T fails E

fn run<T, E>(take db: State, take tx: Tx, write: Write<T, E>) -> (Outcome<T, E>, State) {
  // allow(lost-edit): this is a dry run, and nothing is meant to be saved.
  reply = write(edit db, edit tx) catch refusal { return (:refused(refusal), db) }
  (:replied(reply), db)
}

// The states have to look alike afterward too, or a write could copy a secret to where a query
// shows it. A write that's refused saves nothing.
fn stay_alike<T, E>(a: State, b: State, tx: Tx, write: Write<T, E>) -> Proof {
  ((first, next_a), (second, next_b)) = (run(copy a, copy tx, write), run(copy b, copy tx, write))
  proof_only(
    identical(first, second)
      and (first is :refused(_) or look_alike(next_a, next_b, tx.user_id, tx.now))
  )
}

pub fn saving_entry(
  a: State,
  b: State,
  user: User,
  tx: Tx,
  id: Text,
  change: Edit<entries.Entry>,
) -> Proof fails nothing {
  proved require tx.user_id == user.id, look_alike(a, b, user.id, tx.now)
  claim result

  stay_alike(a, b, tx, (db, own_tx) => entries.save(user, edit db, edit own_tx, id, change))
}

pub fn withdrawing(
  a: State,
  b: State,
  user: User,
  tx: Tx,
  id: Text,
  seen: Seen<entries.Entry>,
) -> Proof fails nothing {
  proved require tx.user_id == user.id, look_alike(a, b, user.id, tx.now)
  claim result

  proof state.same_own_rows(a, b, user, tx.now)
  stay_alike(a, b, tx, (db, own_tx) => entries.withdraw(user, edit db, edit own_tx, id, seen))
}

pub fn delivering(
  a: State,
  b: State,
  user: User,
  tx: Tx,
  id: Text,
  change: Edit<writing.Manuscript?>,
) -> Proof fails nothing {
  proved require tx.user_id == user.id, look_alike(a, b, user.id, tx.now)
  claim result

  stay_alike(a, b, tx, (db, own_tx) => writing.deliver(user, edit db, edit own_tx, id, change))
}

pub fn handing_back(a: State, b: State, user: User, tx: Tx, id: Text) -> Proof fails nothing {
  proved require tx.user_id == user.id, look_alike(a, b, user.id, tx.now)
  claim result

  stay_alike(a, b, tx, (db, own_tx) => writing.hand_back(edit db, edit own_tx, id))
}

pub fn offering_again(a: State, b: State, user: User, tx: Tx, id: Text) -> Proof fails nothing {
  proved require tx.user_id == user.id, look_alike(a, b, user.id, tx.now)
  claim result

  stay_alike(a, b, tx, (db, own_tx) => writing.offer_again(edit db, edit own_tx, id))
}

pub fn sending_back(
  a: State,
  b: State,
  user: User,
  tx: Tx,
  id: Text,
  seen: Seen<gifts.Version>,
) -> Proof fails nothing {
  proved require tx.user_id == user.id, look_alike(a, b, user.id, tx.now)
  claim result

  stay_alike(a, b, tx, (db, own_tx) => gifts.send_back(user, edit db, edit own_tx, id, seen))
}

pub fn moving_deadline(
  a: State,
  b: State,
  user: User,
  tx: Tx,
  id: Text,
  seen: Seen<board.Slot>,
  due: Moment,
) -> Proof fails nothing {
  proved require tx.user_id == user.id, look_alike(a, b, user.id, tx.now)
  claim result

  if outcome(() => a.desk(user, id)) is :replied(seat) {
    proof board.same_case(a, b, seat, seen.value.recipient_id, tx.now)
  }

  stay_alike(
    a,
    b,
    tx,
    (db, own_tx) => desk.move_deadline(user, edit db, edit own_tx, id, seen, due),
  )
}

pub fn withdrawing_call(
  a: State,
  b: State,
  user: User,
  tx: Tx,
  exchange_id: Text,
  id: Text,
) -> Proof fails nothing {
  proved require tx.user_id == user.id, look_alike(a, b, user.id, tx.now)
  claim result

  stay_alike(
    a,
    b,
    tx,
    (db, own_tx) => desk.withdraw_call(user, edit db, edit own_tx, exchange_id, id),
  )
}

// `now` is the time of the change, so it's never before `tx.now`.
pub fn updating(
  a: State,
  b: State,
  user: User,
  tx: Tx,
  now: Now,
  id: Text,
  change: Edit<exchanges.Settings>,
) -> Proof fails nothing {
  proved require tx.user_id == user.id, tx.now <= now, look_alike(a, b, user.id, tx.now)
  claim result

  if outcome(() => a.desk(user, id)) is :replied(seat) {
    proof state.same_deadlines(a, b, seat.exchange_id)
  }

  stay_alike(a, b, tx, (db, _) => exchanges.update(user, edit db, now, id, change))
}

pub fn renaming_topic(
  a: State,
  b: State,
  user: User,
  tx: Tx,
  now: Now,
  id: Text,
  seen: Seen<exchanges.TopicVersion>,
  name: Text,
) -> Proof fails nothing {
  proved require tx.user_id == user.id, tx.now <= now, look_alike(a, b, user.id, tx.now)
  claim result

  if outcome(() => a.desk(user, id)) is :replied(seat) {
    proof state.same_deadlines(a, b, seat.exchange_id)
  }

  stay_alike(a, b, tx, (db, _) => exchanges.rename_topic(user, edit db, now, id, seen, name))
}

// For the rest, only the replies are compared. A seat rightly shows its holder more, and a new
// assignment or call has a random id.
fn reply_alike<T, E>(a: State, b: State, tx: Tx, write: Write<T, E>) -> Proof {
  ((first, _), (second, _)) = (run(copy a, copy tx, write), run(copy b, copy tx, write))
  proof_only(identical(first, second))
}

pub fn starting(
  a: State,
  b: State,
  user: User,
  tx: Tx,
  staff: Staff,
  setup: exchanges.Setup,
) -> Proof fails nothing {
  proved require tx.user_id == user.id, look_alike(a, b, user.id, tx.now)
  claim result

  reply_alike(a, b, tx, (db, own_tx) => exchanges.start(staff, edit db, edit own_tx, setup))
}

pub fn joining_desk(a: State, b: State, user: User, tx: Tx, staff: Staff, id: Text) -> Proof
    fails nothing {
  proved require tx.user_id == user.id, look_alike(a, b, user.id, tx.now)
  claim result

  reply_alike(a, b, tx, (db, own_tx) => exchanges.join_desk(staff, edit db, edit own_tx, id))
}

pub fn assigning(
  a: State,
  b: State,
  user: User,
  tx: Tx,
  id: Text,
  seen: Seen<board.Slot>,
  writer_id: Text,
  due: Moment,
) -> Proof fails nothing {
  proved require tx.user_id == user.id, look_alike(a, b, user.id, tx.now)
  claim result

  if outcome(() => a.desk(user, id)) is :replied(seat) {
    proof board.same_case(a, b, seat, seen.value.recipient_id, tx.now)
  }

  reply_alike(
    a,
    b,
    tx,
    (db, own_tx) => desk.assign(user, edit db, edit own_tx, id, seen, writer_id, due),
  )
}

pub fn taking_call(a: State, b: State, user: User, tx: Tx, id: Text) -> Proof fails nothing {
  proved require tx.user_id == user.id, look_alike(a, b, user.id, tx.now)
  claim result

  proof state.same_taking(a, b, user, id, tx.now)
  reply_alike(a, b, tx, (db, own_tx) => volunteers.take_call(edit db, edit own_tx, id))
}

pub fn calling_for(
  a: State,
  b: State,
  user: User,
  tx: Tx,
  id: Text,
  seen: Seen<board.Slot>,
  due: Moment,
) -> Proof fails nothing {
  proved require tx.user_id == user.id, look_alike(a, b, user.id, tx.now)
  claim result

  if outcome(() => a.desk(user, id)) is :replied(seat) {
    proof board.same_case(a, b, seat, seen.value.recipient_id, tx.now)
  }

  reply_alike(a, b, tx, (db, own_tx) => desk.call_for(user, edit db, edit own_tx, id, seen, due))
}

// These leave out a caller who is at that exchange's desk.
pub fn accepting(
  a: State,
  b: State,
  user: User,
  tx: Tx,
  id: Text,
  shuffle: Int,
  seen: Seen<List<first_round.Pair>>,
  due: Moment,
) -> Proof fails nothing {
  proved require tx.user_id == user.id, look_alike(a, b, user.id, tx.now)
  claim result

  if a.seats.has((id, user.id)) { return proof_only(true) }
  reply_alike(
    a,
    b,
    tx,
    (db, own_tx) => first_round.accept(user, edit db, edit own_tx, id, shuffle, seen, due),
  )
}

pub fn calling_for_all(
  a: State,
  b: State,
  user: User,
  tx: Tx,
  id: Text,
  seen: Seen<List<board.Slot>>,
  due: Moment,
) -> Proof fails nothing {
  proved require tx.user_id == user.id, look_alike(a, b, user.id, tx.now)
  claim result

  if a.seats.has((id, user.id)) { return proof_only(true) }
  reply_alike(
    a,
    b,
    tx,
    (db, own_tx) => desk.call_for_all(user, edit db, edit own_tx, id, seen, due),
  )
}
