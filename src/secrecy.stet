// Proves that a user's replies depend only on what knowledge.stet says they may know. Each function
// makes the same call on any two states that look alike to the user, and compares the outcomes.
// Nothing calls this code. Add a function for each new export that reads the private tables.
import server/backend { Now, User }
import ./board
import ./desk
import ./entries
import ./exchanges
import ./first_round
import ./gifts
import ./state { State, look_alike }
import ./writing

pub type Proof = ProofOnly<Bool>

// A refusal can give a secret away too.
type Outcome<T, E> = replied(T) | refused(E)

fn outcome<T, E>(call: fn() -> T fails E) -> Outcome<T, E> {
  :replied(call() catch refusal { return :refused(refusal) })
}

fn agree<T, E>(a: State, b: State, query: fn(State) -> T fails E) -> Proof {
  (first, second) = (outcome(() => query(a)), outcome(() => query(b)))
  proof_only(identical(first, second))
}

// ## Queries

pub fn gift(a: State, b: State, user: User, now: Now, id: Text) -> Proof fails nothing {
  proved require look_alike(a, b, user.id, now)
  claim result

  agree(a, b, db => gifts.open(user, db, now, id))
}

pub fn entry(a: State, b: State, user: User, now: Now, id: Text) -> Proof fails nothing {
  proved require look_alike(a, b, user.id, now)
  claim result

  agree(a, b, db => entries.mine(user, db, id))
}

pub fn overview(a: State, b: State, user: User, now: Now, id: Text) -> Proof fails nothing {
  proved require look_alike(a, b, user.id, now)
  claim result

  agree(a, b, db => exchanges.one(user, db, now, id))
}

pub fn overviews(a: State, b: State, user: User, now: Now) -> Proof fails nothing {
  proved require look_alike(a, b, user.id, now)
  claim result

  rows = a.exchanges.all().to_list()
  prove every (id, exchange) in rows {
    if exchanges.overview(user, a, now, id, exchange) returns first {
      if exchanges.overview(user, b, now, id, exchange) returns second { identical(first, second) }
    }
  }

  agree(a, b, db => exchanges.list(user, db, now))
}

pub fn commissions(a: State, b: State, user: User, now: Now) -> Proof fails nothing {
  proved require look_alike(a, b, user.id, now)
  claim result

  proof state.same_own_rows(a, b, user, now)
  agree(a, b, db => writing.mine(user, db, now))
}

pub fn commission(a: State, b: State, user: User, now: Now, id: Text) -> Proof fails nothing {
  proved require look_alike(a, b, user.id, now)
  claim result

  proof state.same_own_rows(a, b, user, now)
  agree(a, b, db => writing.one(user, db, now, id))
}

pub fn manuscript(a: State, b: State, user: User, now: Now, id: Text) -> Proof fails nothing {
  proved require look_alike(a, b, user.id, now)
  claim result

  agree(a, b, db => writing.manuscript(user, db, id))
}

pub fn survey(a: State, b: State, user: User, now: Now, id: Text) -> Proof fails nothing {
  proved require look_alike(a, b, user.id, now)
  claim result

  if outcome(() => a.desk(user, id)) is :replied(seat) {
    proof board.same_survey(a, b, seat, now)
  }

  agree(a, b, db => desk.survey(user, db, now, id))
}

pub fn suggestions(a: State, b: State, user: User, now: Now, id: Text, recipient_id: Text) -> Proof
    fails nothing {
  proved require look_alike(a, b, user.id, now)
  claim result

  if outcome(() => a.desk(user, id)) is :replied(seat) {
    proof board.same_case(a, b, seat, recipient_id, now)
    proof board.same_roster(a, b, seat)
  }

  agree(a, b, db => desk.suggestions(user, db, now, id, recipient_id))
}

pub fn proposal(a: State, b: State, user: User, now: Now, id: Text, shuffle: Int) -> Proof
    fails nothing {
  proved require look_alike(a, b, user.id, now)
  claim result

  if outcome(() => a.desk(user, id)) is :replied(seat) {
    proof board.same_survey(a, b, seat, now)
  }

  agree(a, b, db => first_round.proposal(user, db, now, id, shuffle))
}
