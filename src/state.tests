// These tests break each rule in rules.stet on purpose. The mutations never do, so nothing else
// would notice if a rule were weakened or removed.
import ../share/texts { Topic }
import ./circle { march }

const seat = Seat { taken_at: Moment.epoch() }

fn sample_exchange(opening_day: Int = 20) -> Exchange {
  Exchange {
    title: "Spring",
    guidelines: "",
    topics: ["Ghosts", "Heists"],
    opens_at: march(opening_day),
  }
}

// The entry of someone who asks for this topic, and ticks no other.
fn fan_of(topic: Topic) -> Entry {
  Entry { request: Request { topic, wishes: "" }, willing: [topic] }
}

fn written_by(writer_id: Str) -> Assignment {
  Assignment { id: "by {writer_id}", writer_id, due: march(10) }
}

fn story_to(recipient_id: Str) -> Private<Story> {
  Private(recipient_id, Story { title: "Boo", body: "Boo!" })
}

// Mo runs the exchange, Bo is writing for Ann, and Ann has delivered to Cy. Max likes heists, and
// the rest like ghosts.
fn sample_state() -> State {
  var sample = State {}
  sample.exchanges.put("spring", sample_exchange())
  sample.seats.put(("spring", "mo"), seat)
  sample.entries.put(("spring", "ann"), fan_of("Ghosts"))
  sample.entries.put(("spring", "max"), fan_of("Heists"))
  sample.entries.put(("spring", "bo"), fan_of("Ghosts"))
  sample.entries.put(("spring", "cy"), fan_of("Ghosts"))
  sample.assignments.put(("spring", "ann"), written_by("bo"))
  sample.assignments.put(("spring", "cy"), written_by("ann"))
  sample.stories.put(("spring", "cy"), story_to("cy"))
  sample
}

// Returns whether the rules let `user_id` make this edit to the sample on that day of March. Mo and
// Max are moderators.
fn is_allowed(user_id: Str, day: Int = 1, make_edit: fn(edit State)) -> Bool {
  before = sample_state()
  role = if user_id is "mo" | "max" { Role.moderator } else { Role.member }
  var after = copy before, tx = saved_state.fake_tx(user_id, march(day), role.rank())
  make_edit(edit after)
  saved_state.run_rules(before, after, edit tx)
  tx.broken_rule is none
}

test "only a moderator can set someone else's name" {
  expect is_allowed(each("ann", "mo"), db => db.names.put("ann", "Ann"))
  expect not is_allowed("bo", db => db.names.put("ann", "Ann"))
}

test "only a moderator can say who has left" {
  expect is_allowed("mo", db => db.departed.put("ann", march(1)))
  expect not is_allowed("bo", db => db.departed.put("ann", march(1)))
}

test "only a moderator joins a desk, and nobody leaves one" {
  expect is_allowed("max", db => db.seats.put(("fall", "max"), seat))
  expect not is_allowed(each("di", "mo"), db => db.seats.put(("spring", "di"), seat))
  expect not is_allowed("mo", db => db.seats.remove(("spring", "mo")))
}

test "only those at its desk can change an exchange" {
  expect is_allowed("mo", db => db.exchanges.put("spring", sample_exchange(opening_day: 25)))
  expect not is_allowed(
    each("ann", "max"),
    db => db.exchanges.put("spring", sample_exchange(opening_day: 2)),
  )
}

test "an exchange that has opened stays open" {
  expect not is_allowed(
    "mo",
    day: 20,
    db => db.exchanges.put("spring", sample_exchange(opening_day: 25)),
  )
}

test "only a member can change their own entry" {
  expect is_allowed("di", db => db.entries.put(("spring", "di"), fan_of("Ghosts")))
  expect not is_allowed("mo", db => db.entries.put(("spring", "di"), fan_of("Ghosts")))
  expect not is_allowed("mo", db => db.entries.remove(("spring", "max")))
}

test "nobody at an exchange's desk has a request in it" {
  expect not is_allowed("max", db => db.seats.put(("spring", "max"), seat))
  expect not is_allowed("mo", db => db.entries.put(("spring", "mo"), fan_of("Ghosts")))
}

test "a request doesn't change while it has a writer" {
  expect is_allowed("bo", db => db.entries.put(("spring", "bo"), fan_of("Heists")))
  expect not is_allowed("ann", db => db.entries.put(("spring", "ann"), fan_of("Heists")))
  expect not is_allowed("ann", db => db.entries.remove(("spring", "ann")))
}

test "only the desk assigns, though a writer may hand back" {
  expect is_allowed("bo", db => db.assignments.remove(("spring", "ann")))
  expect not is_allowed(each("ann", "cy"), db => db.assignments.remove(("spring", "ann")))
  expect is_allowed("mo", db => db.assignments.put(("spring", "ann"), written_by("cy")))
  expect not is_allowed(
    each("cy", "max"),
    db => db.assignments.put(("spring", "ann"), written_by("cy")),
  )
  extended = Assignment { ..written_by("bo"), due: march(11) }
  expect not is_allowed("bo", db => db.assignments.put(("spring", "ann"), extended))
}

test "nobody is given their own request or an unticked topic" {
  unfit = Assignment { ..written_by("bo"), writer_id: each("ann", "max", "stranger") }
  expect not is_allowed("mo", db => db.assignments.put(("spring", "ann"), unfit))
}

test "only the active writer delivers, and no story is removed" {
  expect is_allowed("bo", db => db.stories.put(("spring", "ann"), story_to("ann")))
  expect not is_allowed(
    each("ann", "cy", "mo"),
    db => db.stories.put(("spring", "ann"), story_to("ann")),
  )
  expect not is_allowed("ann", db => db.stories.remove(("spring", "cy")))
}

test "a delivered story's writer is never replaced" {
  expect not is_allowed("mo", db => db.assignments.remove(("spring", "cy")))
  usurper = Assignment { ..written_by("ann"), writer_id: "bo" }
  expect not is_allowed("mo", db => db.assignments.put(("spring", "cy"), usurper))
}

test "no unfinished story is due after a coming opening day" {
  due_on = each(20, 21)
  moved = Assignment { ..written_by("bo"), due: march(due_on) }
  expect is_allowed("mo", db => db.assignments.put(("spring", "ann"), moved)) == (due_on == 20)
  expect is_allowed("mo", db => db.exchanges.put("spring", sample_exchange(opening_day: 10)))
  expect not is_allowed("mo", db => db.exchanges.put("spring", sample_exchange(opening_day: 9)))
  expect not is_allowed("mo", db => db.exchanges.remove("spring"))
}

test "a new deadline is still to come, though after opening day it may be as late as it likes" {
  moved = Assignment { ..written_by("bo"), due: march(21) }
  expect is_allowed("mo", day: 20, db => db.assignments.put(("spring", "ann"), moved))
  expect not is_allowed("mo", day: 21, db => db.assignments.put(("spring", "ann"), moved))
}
