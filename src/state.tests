// These tests break each rule in rules.stet on purpose. The mutations never do, so nothing else
// would notice if a rule were weakened or removed.
import ./circle { march }

fn sample_exchange(opening_day: Int = 20) -> Exchange {
  Exchange {
    title: "Spring",
    guidelines: "",
    topics: ["Ghosts", "Heists"],
    opens_at: march(opening_day),
  }
}

fn sample_state() -> State {
  var sample = State {}
  sample.exchanges.put("spring", sample_exchange())
  sample
}

// Returns whether the rules let `user_id` make this edit to the sample on that day of March. Mo and
// Max are moderators.
fn is_allowed(user_id: Str, day: Int = 1, make_edit: fn(edit State)) -> Bool {
  before = sample_state()
  role = if user_id is "mo" | "max" { Role.moderator } else { Role.member }
  var after = copy before, tx = saved_state.fake_tx(user_id, march(day), role.rank())
  make_edit(edit after)
  saved_state.run_rules(before, after, edit tx)
  tx.broken_rule is none
}

test "only a moderator can set someone else's name" {
  expect is_allowed(each("ann", "mo"), db => db.names.put("ann", "Ann"))
  expect not is_allowed("bo", db => db.names.put("ann", "Ann"))
}

test "only a moderator can start an exchange" {
  expect is_allowed("max", db => db.exchanges.put("fall", sample_exchange()))
  expect not is_allowed("ann", db => db.exchanges.put("fall", sample_exchange()))
}
