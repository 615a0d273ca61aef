// These tests break each rule in rules/ on purpose. The mutations never do, so nothing else
// would notice if a rule were weakened or removed. Each names the rule that it expects, so that
// another can't stand in for it.
import ../share/texts { TopicName }
import ../share/topic { Topic }
import ../share/topic_changes { TopicChanges }
import ./circle { march }

const anns: Place = ("spring", "ann")
const cys: Place = ("spring", "cy")
const seat = Seat { taken_at: Moment.epoch() }

fn sample_exchange(opening_day: Int = 20) -> Exchange {
  Exchange {
    title: "Spring",
    guidelines: "",
    topics: topics.named(["Ghosts", "Heists"]),
    opens_at: march(opening_day),
  }
}

// The entry of someone who asks for this topic, and ticks no other.
fn fan_of(topic: TopicId) -> Entry {
  Entry { request: Request { topic, wishes: "" }, willing: [topic] }
}

fn written_by(writer_id: Str) -> Assignment {
  Assignment { id: "by {writer_id}", writer_id, due: march(10) }
}

fn left_by(writer_id: Str, reason: HandoverReason) -> Handover {
  Handover { place: anns, writer_id, reason, topic: "Ghosts" }
}

fn story_to(recipient_id: Str) -> Private<Story> {
  Private(recipient_id, Story { title: "Boo", body: "Boo!" })
}

// Mo runs the exchange. Bo is writing for Ann, since Eve handed that back, and Ann has delivered to
// Cy. Max likes heists, and the rest like ghosts.
fn sample_state() -> State {
  var sample = State {}
  sample.exchanges.put("spring", sample_exchange())
  sample.seats.put(("spring", "mo"), seat)
  sample.seats.put(("spring", "ex"), seat)
  sample.entries.put(("spring", "ann"), fan_of("Ghosts"))
  sample.entries.put(("spring", "max"), fan_of("Heists"))
  sample.entries.put(("spring", "bo"), fan_of("Ghosts"))
  sample.entries.put(("spring", "cy"), fan_of("Ghosts"))
  sample.entries.put(("spring", "eve"), fan_of("Ghosts"))
  sample.handovers.put("by eve", left_by("eve", :handed_back))
  sample.assignments.put(("spring", "ann"), written_by("bo"))
  sample.assignments.put(("spring", "cy"), written_by("ann"))
  sample.stories.put(("spring", "cy"), story_to("cy"))
  sample
}

// Returns the first rule that `user_id` would break by making this edit to the sample on that day
// of March. Mo and Max are moderators, and Ex used to be one.
fn broken_by(user_id: Str, day: Int = 1, make_edit: fn(edit State)) -> Text? {
  broken_in(sample_state(), user_id, day, make_edit)
}

// The same, on opening day, once Cy has sent Ann's story back.
fn broken_after_return(user_id: Str, make_edit: fn(edit State)) -> Text? {
  var before = sample_state()
  return_anns(edit before)
  broken_in(before, user_id, 20, make_edit)
}

fn broken_in(before: State, user_id: Str, day: Int, make_edit: fn(edit State)) -> Text? {
  role = if user_id is "mo" | "max" { Role.moderator } else { Role.member }
  var after = copy before, tx = saved_state.fake_tx(user_id, march(day), role.rank())
  make_edit(edit after)
  saved_state.run_rules(before, after, edit tx)
  tx.broken_rule.map(it => Text(it.text()))
}

// Ends Bo's assignment, and leaves a handover with this reason.
fn end_bos(edit db: State, reason: HandoverReason) {
  db.assignments.remove(anns)
  db.handovers.put("by bo", left_by("bo", reason))
}

fn replace_bo(edit db: State, take assignment: Assignment) {
  end_bos(edit db, :replaced)
  db.assignments.put(anns, assignment)
}

fn move_bos_deadline(edit db: State, day: Int) {
  db.assignments.put(anns, Assignment { ..written_by("bo"), due: march(day) })
}

fn move_opening(edit db: State, day: Int) {
  db.exchanges.put("spring", sample_exchange(opening_day: day))
}

test "who may set a name" {
  expect broken_by(each("ann", "mo"), db => db.names.put("ann", "Ann")) is none
  expect broken_by("bo", db => db.names.put("ann", "Ann"))
    == "only a moderator can set someone else's name"
}

test "who may say that someone has left" {
  expect broken_by("mo", db => db.departed.put("ann", march(1))) is none
  expect broken_by("bo", db => db.departed.put("ann", march(1)))
    == "only a moderator can say who has left"
}

test "making up an address or a role" {
  expect broken_by("mo", db => db.accounts.put("ann", Account { email: "a@example.com", role: 1 }))
    == "an account's address and role are truly copied"
}

test "joining and leaving a desk" {
  rule = "only a moderator joins a desk, and nobody leaves one"
  expect broken_by("max", db => db.seats.put(("fall", "max"), seat)) is none
  expect broken_by(each("di", "mo"), db => db.seats.put(("spring", "di"), seat)) == rule
  expect broken_by("mo", db => db.seats.remove(("spring", "mo"))) == rule
}

test "who may change an exchange" {
  expect broken_by("mo", db => move_opening(edit db, 25)) is none
  expect broken_by(each("ann", "max", "ex"), db => move_opening(edit db, 2))
    == "only those at its desk can change an exchange"
}

test "closing an exchange again" {
  expect broken_by("mo", day: 20, db => move_opening(edit db, 25))
    == "an exchange that has opened stays open"
}

test "opening an exchange on the spot" {
  expect broken_by("mo", day: 15, db => move_opening(edit db, 16)) is none
  expect broken_by("mo", day: 15, db => move_opening(edit db, 15))
    == "a new opening day is still to come"
}

test "who may change an entry" {
  rule = "only a member can change their own entry"
  expect broken_by("di", db => db.entries.put(("spring", "di"), fan_of("Ghosts"))) is none
  expect broken_by("mo", db => db.entries.put(("spring", "di"), fan_of("Ghosts"))) == rule
  expect broken_by("mo", db => db.entries.remove(("spring", "max"))) == rule
}

test "having both a seat and a request" {
  rule = "nobody at an exchange's desk has a request in it"
  expect broken_by("max", db => db.seats.put(("spring", "max"), seat)) == rule
  expect broken_by("mo", db => db.entries.put(("spring", "mo"), fan_of("Ghosts"))) == rule
}

test "changing a request" {
  rule = "a request doesn't change while it has a writer"
  expect broken_by("bo", db => db.entries.put(("spring", "bo"), fan_of("Heists"))) is none
  expect broken_by("ann", db => db.entries.put(anns, fan_of("Heists"))) == rule
  expect broken_by("ann", db => db.entries.remove(anns)) == rule
}

test "who may change an assignment" {
  rule = "only the desk assigns, though others may hand or send back, or take a call"
  expect broken_by("bo", db => end_bos(edit db, :handed_back)) is none
  expect broken_by(each("ann", "cy"), db => end_bos(edit db, :handed_back)) == rule
  expect broken_by("mo", db => replace_bo(edit db, written_by("cy"))) is none
  expect broken_by(each("cy", "max", "ex"), db => replace_bo(edit db, written_by("cy"))) == rule
  expect broken_by("bo", db => move_bos_deadline(edit db, 11)) == rule
}

test "assigning someone who is unfit" {
  unfit = Assignment { ..written_by(each("ann", "max", "stranger")), id: "new" }
  expect broken_by("mo", db => replace_bo(edit db, unfit))
    == "nobody is given their own request or an unticked topic"
}

test "assigning a writer afresh, who has unticked the topic since" {
  var before = sample_state(), tx = saved_state.fake_tx("mo", march(1), Role.moderator.rank())
  before.entries.put(("spring", "bo"), fan_of("Heists"))
  var after = copy before
  replace_bo(edit after, Assignment { ..written_by("bo"), id: "new" })
  saved_state.run_rules(before, after, edit tx)
  expect tx.broken_rule?.text() == "nobody is given their own request or an unticked topic"
}

test "assigning someone who has left, or to someone who has" {
  leaver = each("ann", "cy")
  expect broken_by("mo", db => {
    db.departed.put(leaver, march(1))
    replace_bo(edit db, written_by("cy"))
  }) == "nobody who has left is assigned, or given a writer"
}

test "saving and removing a story" {
  rule = "only the active writer delivers"
  expect broken_by("bo", db => db.stories.put(anns, story_to("ann"))) is none
  expect broken_by(each("ann", "cy", "eve", "mo"), db => db.stories.put(anns, story_to("ann")))
    == rule
  expect broken_by("ann", db => db.stories.remove(cys))
    == "only its recipient removes a story, from opening day"
}

// Sends back the story that Ann wrote for Cy.
fn return_anns(edit db: State) {
  db.stories.remove(cys)
  db.assignments.remove(cys)
  db.handovers.put("by ann", Handover { ..left_by("ann", :sent_back), place: cys })
  db.returned_stories.put("by ann", story_to("cy"))
}

test "who may send a story back, and when" {
  expect broken_by("cy", day: 20, db => return_anns(edit db)) is none
  rule = "only the desk assigns, though others may hand or send back, or take a call"
  expect broken_by("cy", day: 19, db => return_anns(edit db)) == rule
  expect broken_by(each("bo", "max"), day: 20, db => return_anns(edit db)) == rule
  expect broken_by("ann", day: 20, db => end_bos(edit db, :sent_back)) == rule
  expect broken_by(each("ann", "mo"), day: 20, db => return_anns(edit db))
    == "only its recipient removes a story, from opening day"
}

test "sending a story back by halves" {
  rule = "a story that's sent back ends its assignment, and is kept"
  expect broken_by("cy", day: 20, db => {
    db.stories.remove(cys)
    db.returned_stories.put("by ann", story_to("cy"))
  }) == rule

  expect broken_by("cy", day: 20, db => {
    return_anns(edit db)
    db.returned_stories.remove("by ann")
  }) == rule
}

test "making up, changing or removing a returned story" {
  rule = "a returned story stays as its writer left it"
  expect broken_by("eve", db => db.returned_stories.put("by eve", story_to("ann"))) == rule
  expect broken_after_return("ann", db => db.returned_stories.put("by ann", story_to("bo"))) == rule
  expect broken_after_return("ann", db => db.returned_stories.remove("by ann")) == rule
}

test "writing again for someone who sent a story back" {
  again = Assignment { id: "again", writer_id: "ann", due: march(25) }
  expect broken_after_return("mo", db => db.assignments.put(cys, Assignment {
    ..again,
    writer_id: "bo",
  })) is none

  expect broken_after_return("mo", db => db.assignments.put(cys, again))
    == "nobody writes for a recipient who sent their story back"
  expect broken_after_return("ann", db => {
    db.handovers.put("by ann", Handover { ..left_by("ann", :offered_again), place: cys })
  }) == "a handover stays, though its writer may offer again"

  // No change can lead to this, and it's refused even so.
  var before = sample_state()
  return_anns(edit before)
  before.assignments.put(cys, again)
  expect broken_in(before, "ann", 20, db => db.stories.put(cys, story_to("cy")))
    == "nobody delivers to a recipient who sent their story back"
}

test "replacing a writer who has delivered" {
  rule = "a story's writer isn't replaced while it stays"
  expect broken_by("mo", db => db.assignments.remove(("spring", "cy"))) == rule
  usurper = Assignment { ..written_by("ann"), writer_id: "bo" }
  expect broken_by("mo", db => db.assignments.put(("spring", "cy"), usurper)) == rule
}

test "moving a deadline and opening day past each other" {
  rule = "no unfinished story is due after a coming opening day"
  expect broken_by("mo", db => move_bos_deadline(edit db, 20)) is none
  expect broken_by("mo", db => move_bos_deadline(edit db, 21)) == rule
  expect broken_by("mo", db => move_opening(edit db, 10)) is none
  expect broken_by("mo", db => move_opening(edit db, 9)) == rule
  expect broken_by("mo", db => db.exchanges.remove("spring")) == rule
}

test "setting a deadline once the exchange has opened" {
  expect broken_by("mo", day: 20, db => move_bos_deadline(edit db, 21)) is none
  expect broken_by("mo", day: 21, db => move_bos_deadline(edit db, 21))
    == "a new deadline is still to come"
}

test "ending an assignment with no handover, or the wrong one" {
  rule = "an assignment that ends leaves a handover"
  expect broken_by("bo", db => db.assignments.remove(anns)) == rule
  expect broken_by("mo", db => db.assignments.put(anns, written_by("cy"))) == rule
  expect broken_by("bo", db => end_bos(edit db, each(:offered_again, :sent_back))) == rule
  expect broken_by("bo", db => {
    db.assignments.remove(anns)
    db.handovers.put("by bo", Handover {
      ..left_by("bo", :handed_back),
      topic: each(none, some("Heists")),
    })
  }) == rule

  same_id = Assignment { ..written_by("bo"), writer_id: "cy" }
  expect broken_by("mo", db => db.assignments.put(anns, same_id)) == rule
}

test "making up a handover" {
  rule = "no handover is made up, and only its writer hands back"
  expect broken_by("cy", db => db.handovers.put("new", left_by("cy", :handed_back))) == rule
  expect broken_by("mo", db => end_bos(edit db, :handed_back)) == rule
}

test "changing and removing a handover" {
  rule = "a handover stays, though its writer may offer again"
  offer = left_by("eve", :offered_again)
  expect broken_by("eve", db => db.handovers.put("by eve", offer)) is none
  expect broken_by("mo", db => db.handovers.put("by eve", offer)) == rule
  expect broken_by("eve", db => db.handovers.put("by eve", left_by("cy", :offered_again))) == rule
  expect broken_by(each("eve", "mo"), db => db.handovers.remove("by eve")) == rule
}

test "assigning someone who handed the request back" {
  expect broken_by("mo", db => replace_bo(edit db, Assignment { ..written_by("eve"), id: "new" }))
    == "nobody is given a request that they've handed back"
}

test "a hand-back is about its own topic, or about any if an earlier release saved it" {
  var sample = sample_state()
  sample.entries.put(anns, fan_of("Heists"))
  expect not sample.was_handed_back(anns, "eve")
  sample.handovers.put("by eve", Handover { place: anns, writer_id: "eve", reason: :handed_back })
  expect sample.was_handed_back(anns, "eve")
}

test "an id that's both ended and active" {
  rule = "an assignment that has ended is never active again"
  expect broken_by("mo", db => replace_bo(edit db, Assignment { ..written_by("cy"), id: "by eve" }))
    == rule
  expect broken_by("mo", db => db.handovers.put("by bo", left_by("bo", :replaced))) == rule
}

test "saving a story in someone else's name" {
  expect broken_by("bo", db => db.stories.put(anns, story_to(each("bo", "cy"))))
    == "a story belongs to its recipient, and has a writer"
}

// ## Calls for volunteers

const anns_call = Call { id: "for ann", due: march(15) }

// It's the 11th, so Bo is overdue, and there's an open call for Ann.
fn called_state() -> State {
  var sample = sample_state()
  sample.latest_calls.put(anns, anns_call)
  sample
}

fn broken_in_call(user_id: Str, day: Int = 11, make_edit: fn(edit State)) -> Text? {
  broken_in(called_state(), user_id, day, make_edit)
}

fn close_anns(edit db: State, day: Int = 11) {
  db.latest_calls.put(anns, Call { ..anns_call, closed_at: march(day) })
}

test "who may post a call, and when" {
  rule = "only the desk posts a call, and one at a time"
  expect broken_by("mo", day: 11, db => db.latest_calls.put(anns, anns_call)) is none
  expect broken_by(each("ann", "max", "ex"), day: 11, db => db.latest_calls.put(anns, anns_call))
    == rule
  expect broken_by("mo", day: 15, db => db.latest_calls.put(anns, anns_call)) == rule

  second = Call { id: "second", due: march(18) }
  expect broken_in_call("mo", day: 14, db => db.latest_calls.put(anns, second)) == rule
  expect broken_in_call("mo", day: 15, db => db.latest_calls.put(anns, second)) is none
}

test "changing a call, or opening it again" {
  rule = "a call only changes by closing, for good"
  expect broken_in_call("mo", db => close_anns(edit db)) is none
  expect broken_in_call("mo", db => db.latest_calls.put(anns, Call { ..anns_call, due: march(16) }))
    == rule

  var before = called_state()
  close_anns(edit before)
  expect broken_in(before, "mo", 12, db => db.latest_calls.put(anns, anns_call)) == rule
}

test "moving a call's deadline and opening day past each other" {
  rule = "no open call is due after a coming opening day"
  late = Call { ..anns_call, due: march(21) }
  expect broken_by("mo", day: 11, db => db.latest_calls.put(anns, late)) == rule
  expect broken_by("mo", day: 20, db => db.latest_calls.put(anns, late)) is none
  expect broken_in_call("mo", db => move_opening(edit db, 15)) is none
  expect broken_in_call("mo", db => move_opening(edit db, 14)) == rule
}

test "a call for a request that's covered, missing or for someone who has left" {
  rule = "only an uncovered request has an open call"
  expect broken_by("mo", day: 9, db => db.latest_calls.put(anns, anns_call)) == rule
  expect broken_by("mo", day: 11, db => {
    db.latest_calls.put(("spring", each("cy", "stranger")), anns_call)
  }) == rule

  expect broken_by("mo", day: 11, db => {
    db.departed.put("ann", march(11))
    db.latest_calls.put(anns, anns_call)
  }) == rule

  expect broken_in_call("mo", db => move_bos_deadline(edit db, 12)) == rule
  expect broken_in_call("bo", db => db.stories.put(anns, story_to("ann"))) == rule
  expect broken_in_call("bo", db => end_bos(edit db, :handed_back)) is none
}

test "changing a request under its call" {
  var before = called_state()
  end_bos(edit before, :handed_back)
  expect broken_in(before, "ann", 11, db => db.entries.put(anns, fan_of("Heists")))
    == "a call closes when its request changes"
}

test "leaving or coming back, with a call left open" {
  rule = "leaving or coming back closes the calls that it settles"
  expect broken_in_call("max", db => db.departed.put("bo", march(11))) is none
  expect broken_in_call("max", db => db.departed.put("ann", march(11))) == rule

  var before = called_state()
  before.departed.put("bo", march(1))
  expect broken_in(before, "max", 9, db => db.departed.remove("bo")) == rule
}

test "closing a call for no reason" {
  rule = "only the desk closes a call that's still needed"
  expect broken_in_call(each("ann", "bo", "max", "ex"), db => close_anns(edit db)) == rule
  expect broken_in_call("ann", db => db.latest_calls.remove(anns)) == rule
}

fn volunteer(edit db: State, writer_id: Str, day: Int = 15) {
  replace_bo(edit db, Assignment { id: "taken", writer_id, due: march(day) })
}

fn take_anns(edit db: State, writer_id: Str, day: Int = 15) {
  volunteer(edit db, writer_id, day: day)
  close_anns(edit db)
}

test "who may take a call, and on what terms" {
  rule = "only the desk assigns, though others may hand or send back, or take a call"
  expect broken_in_call("cy", db => take_anns(edit db, "cy")) is none
  expect broken_in_call("cy", db => take_anns(edit db, "cy", day: 16)) == rule
  expect broken_in_call("cy", db => volunteer(edit db, "cy")) == rule
  expect broken_in_call("max", db => take_anns(edit db, "cy")) == rule
  expect broken_in_call("bo", db => take_anns(edit db, "bo")) == rule
  expect broken_in_call("eve", db => take_anns(edit db, "eve"))
    == "nobody is given a request that they've handed back"
  unfit = each("ann", "max")
  expect broken_in_call(unfit, db => take_anns(edit db, unfit))
    == "nobody is given their own request or an unticked topic"

  var before = called_state()
  close_anns(edit before)
  expect broken_in(before, "cy", 11, db => take_anns(edit db, "cy")) == rule
}

test "taking a call with too much to write" {
  rule = "a volunteer isn't overdue, and has two unfinished or handed back at most"
  var before = called_state()
  before.assignments.put(("spring", "bo"), Assignment { ..written_by("cy"), due: march(11) })
  expect broken_in(before, "cy", 11, db => take_anns(edit db, "cy")) == rule
  before.assignments.put(("spring", "bo"), Assignment { ..written_by("cy"), due: march(12) })
  expect broken_in(before, "cy", 11, db => take_anns(edit db, "cy")) is none
  before.assignments.put(("spring", "eve"), Assignment {
    id: "2nd",
    writer_id: "cy",
    due: march(12),
  })

  expect broken_in(before, "cy", 11, db => take_anns(edit db, "cy")) == rule
  expect broken_in(before, "mo", 11, db => take_anns(edit db, "cy")) is none
}

test "taking a call after handing others back" {
  rule = "a volunteer isn't overdue, and has two unfinished or handed back at most"
  earlier = Handover {
    place: ("spring", "bo"),
    writer_id: "cy",
    reason: each(:handed_back, :offered_again),
  }

  var before = called_state()
  before.handovers.put("1st", earlier)
  for id, it in [
    Handover { ..earlier, reason: :replaced },
    Handover { ..earlier, reason: :sent_back },
    Handover { ..earlier, place: ("fall", "bo") },
    Handover { ..earlier, writer_id: "eve" },
  ] {
    before.handovers.put("harmless {id}", it)
  }

  expect broken_in(before, "cy", 11, db => take_anns(edit db, "cy")) is none
  if each(true, false) {
    before.handovers.put("2nd", earlier)
  } else {
    before.assignments.put(("spring", "bo"), Assignment { ..written_by("cy"), due: march(12) })
  }

  expect broken_in(before, "cy", 11, db => take_anns(edit db, "cy")) == rule
  expect broken_in(before, "mo", 11, db => take_anns(edit db, "cy")) is none
}

// ## Topics

fn set_topics(edit db: State, topics: Topics) {
  db.exchanges.put("spring", Exchange { ..sample_exchange(), topics })
}

fn rename_ghosts(edit db: State, name: TopicName) {
  set_topics(edit db, sample_exchange().topics.renamed("Ghosts", name))
}

test "who may rename a topic, and when" {
  expect broken_by("mo", day: 19, db => rename_ghosts(edit db, "Spirits")) is none
  expect broken_by(each("ann", "max", "ex"), db => rename_ghosts(edit db, "Spirits"))
    == "only those at its desk can change an exchange"
  expect broken_by("mo", day: 20, db => rename_ghosts(edit db, "Spirits"))
    == "an exchange that has opened stays open"
}

test "giving two topics the same name or id" {
  rule = "no two topics come to share a name or an id"
  expect broken_by("mo", db => rename_ghosts(edit db, "heists")) == rule

  (listed, twin) = (sample_exchange().topics.listed, Topic { id: "Ghosts", name: "Spirits" })
  expect broken_by("mo", db => set_topics(edit db, Topics { listed: listed + [twin] })) == rule
  expect broken_by("mo", db => set_topics(edit db, Topics { listed, removed: [twin] })) == rule
}

test "choosing a topic that isn't listed, and removing one that's chosen" {
  expect broken_by("di", db => db.entries.put(("spring", "di"), fan_of("Cats")))
    == "an entry only has its exchange's topics"

  var before = sample_state()
  choice = each(Entry { willing: ["Heists"] }, Entry { ..fan_of("Heists"), willing: ["Ghosts"] })
  before.entries.put(("spring", "max"), choice)
  fewer = sample_exchange().topics.changed(TopicChanges { removed: ["Heists"] })
  expect broken_in(before, "mo", 1, db => set_topics(edit db, fewer))
    == "a topic stays while it's asked for or ticked"
  before.entries.remove(("spring", "max"))
  expect broken_in(before, "mo", 1, db => set_topics(edit db, fewer)) is none
}
