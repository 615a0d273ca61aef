import calls { Edit, Seen }
import server/access_test { Customer }
import server/scenarios { TestClient, anonymous, wait }
import server/two_worlds
import ./account { joined, signed_in }
import ./circle { Player, listing_topics, march, spring, tale }
import ./main { play }
import ./people { invited }
import ./entries
import ./exchanges
import ./desk
import ./writing
import ./first_round
import ./volunteers

// This fails if a user can see or change what's another's, or use what's only for staff. It finds
// each export by itself, and leaves out those that are listed here as shared.
test "each route keeps users apart" with scenarios {
  set_time_limit(5m)
  access_test.run(play, set_up_users, [
    :shared("/_calls/account/join"),
    :shared("/_calls/reset/*"),
    :shared("/_calls/exchanges/list /_calls/exchanges/one"),
    :shared("/_calls/volunteers/open_calls"),   // volunteers.tests has whom a call is hidden from.
    :shared_input("/_calls/*", "exchange_id"),  // Every member may take part in every exchange.
  ])
}

// The test above lets a `:shared` route send anything. This one plays a scene twice, changing only
// a secret, and fails if any route then sends an outsider something different. gifts.tests does
// the same for stories, writers and calls.
test "only moderators can tell what a member's email address is" with scenarios {
  set_time_limit(5m)
  two_worlds.run(play, worlds => {
    (admin, (bo, _)) = (signed_in("admin"), invited("bo"))
    _ = worlds.secretly_either(
      owner: admin,
      outsiders: [bo, anonymous()],
      () => admin.post_call(Server.people.invite("Ann", "ann@example.com", :member)),
      () => admin.post_call(Server.people.invite("Ann", "amy@example.com", :member)),
    )
  })
}

// Only what a moderator may use is listed, so a route that's added later has to refuse them too.
const only_for_admins = """
  /_calls/people/* except /_calls/people/list /_calls/people/invite /_calls/people/withdraw
  /_calls/people/set_disabled
  """

// This is called for each of two users, on one server. If the test can't make an export work, it
// prints a line to add here, and a release waits for that.
fn set_up_users(name: Str) -> Customer {
  (user, signed_out, admin) = (joined(name), joined("old-{name}"), signed_in("admin"))
  expect signed_out.post("/_calls/sign_out", "").status() == 204
  ((clerk, _), (leaver, leaver_id)) =
    (invited("clerk-{name}", :moderator), invited("left-{name}", :moderator))
  pair = [copy user, copy leaver]

  // The pair have stories to read, and the user has one assignment that has ended and one to write.
  // Last, the user sends a story back.
  _ = trade_stories(name, admin, pair)
  handed_back_in = pair_up(name, admin, pair, march(20))
  user.send(Server.writing.hand_back(next_assignment(user)))
  take_a_call(admin, user, handed_back_in)
  last_id = pair_up(name, admin, pair, march(20))
  _ = admin.send(listing_topics(admin, last_id, spring().topics + ["Mystery"]))
  Player { client: user, id: "", exchange_id: trade_stories(name, admin, pair) }.send_back()
  Customer {
    people: [user],
    staff: [copy admin, copy clerk],  // They may see every user's data.
    staff_only: [
      "/_calls/people/*",
      "/_calls/desk/*",
      "/_calls/first_round/*",
      "/_calls/exchanges/* except /_calls/exchanges/list /_calls/exchanges/one",
    ],
    refused: [(signed_out, "/_calls/account/my_name"), (clerk, only_for_admins)],
    leavers: [(leaver, admin.new_call(Server.people.set_disabled(leaver_id, true)))],
  }
}

// Returns the id of an exchange that has opened, in which two members have delivered to each other.
fn trade_stories(name: Str, admin: TestClient, pair: [TestClient]) -> Text {
  id = pair_up(name, admin, pair, Clock.now() + 1m)
  story = Edit.of(none, some(tale("{name}'s tale")))
  for member in pair {
    _ = member.send(Server.writing.deliver(next_assignment(member), story))
  }

  wait(1m)
  id
}

// Starts an exchange in which two members write for each other, and returns its id.
fn pair_up(name: Str, admin: TestClient, pair: [TestClient], opens_at: Moment) -> Text {
  id = admin.send(Server.exchanges.start(exchanges.Setup { ..spring(), opens_at }))
  request = entries.Request { topic: "Ghosts", wishes: "{name}'s wish" }
  entry = entries.Entry { request, willing: ["Ghosts", "Heists"] }
  for member in pair {
    _ = member.send(Server.entries.save(id, Edit.of(entries.Entry {}, entry)))
  }

  // One writer is assigned by hand and the other by matching, so that both routes are tried.
  case = copy admin.send(Server.desk.survey(id)).cases[0]
  admin.send(Server.desk.assign(id, Seen.of(case.slot), case.shortlist[0].id, opens_at))
  pairs = admin.send(Server.first_round.proposal(id, 1))
  admin.send(Server.first_round.accept(id, 1, Seen.of(pairs), opens_at))
  id
}

// The user offers again, and takes the second of two calls for the request that they handed back.
fn take_a_call(admin: TestClient, user: TestClient, id: Text) {
  ended = user.send(Server.writing.mine()).first_where(it => it.stage is :handed_back)
    else panic("they handed it back")
  user.send(Server.writing.offer_again(ended.id))
  slots = admin.send(Server.desk.survey(id)).uncalled
  admin.send(Server.desk.call_for(id, Seen.of(slots[0]), march(15)))
  admin.send(Server.desk.withdraw_call(id, user.send(Server.volunteers.open_calls(id))[0].id))
  admin.send(Server.desk.call_for_all(id, Seen.of(slots), march(15)))
  user.send(Server.volunteers.take_call(user.send(Server.volunteers.open_calls(id))[0].id))
}

fn next_assignment(member: TestClient) -> Text { member.send(Server.writing.mine())[0].id }
