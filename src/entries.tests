import test_tabs { BrowserTab, css }
import server/scenarios { TestClient, move_clock, wait }
import ./account { joined }
import ./circle { Player, asking, gather, listing_topics, march, newcomer, offering, spring }
import ./desk
import ./exchanges { Setup }
import ./main { play }
import ./people { invited }
import ./topics
import ./writing

with scenarios

test "an entry needs a tick, and may only use the exchange's topics" {
  exchange = Exchange {
    title: "A",
    guidelines: "",
    topics: topics.named(["Ghosts", "Heists"]),
    opens_at: march(2),
  }

  expect entry_to_save(asking("Ghosts", []), exchange) fails e
    and e.message.contains("Tick at least one")
  expect entry_to_save(each(asking("Cats", ["Ghosts"]), offering(["Cats"])), exchange) fails e
    and e.message == "“Cats” isn't one of this exchange's topics."
  expect entry_to_save(offering(["Heists", "Ghosts", "Heists"]), exchange).willing
    == ["Ghosts", "Heists"]
}

test "each member has their own entry, and an old screen can't overwrite or withdraw it" {
  play(() => {
    circle = gather()
    (first, second) = (circle.ann.entry(), asking("Romance", ["Ghosts"]))
    circle.ann.enter(second)
    expect circle.ann.client.send(Server.entries.save(circle.id, Edit.of(first, offering([
      "Heists",
    ])))) fails e and e.code == "changed_elsewhere"
    expect circle.ann.client.send(Server.entries.withdraw(circle.id, Seen.of(first))) fails e
      and e.code == "changed_elsewhere"
    expect circle.ann.entry() == second

    circle.ann.withdraw_entry()
    expect circle.ann.entry() == Entry {} and circle.bo.entry().request?.topic == "Heists"
  })
}

test "a moderator can either ask for a story or join the desk, but never both" {
  play(() => {
    circle = gather()
    expect circle.mo.enter(asking("Ghosts", ["Heists"])) fails e
      and e.message.contains("You've seen this exchange's desk")
    circle.mo.enter(offering(["Heists"]))

    max = circle.add("Max", asking("Ghosts", ["Heists"]), role: :admin).client
    expect max.send(Server.exchanges.one(circle.id)).desk is :outside
    expect max.send(Server.exchanges.join_desk(circle.id)) fails e
      and e.message.contains("would spoil the surprise")
  })
}

test "after opening day a member can still offer to write, but can't make a request" {
  play(() => {
    circle = gather(opening_day: 1)
    wait(3h)
    expect circle.di.enter(asking("Ghosts", ["Heists"])) fails e
      and e.message.contains("isn't taking requests")
    circle.ann.enter(Entry { ..circle.ann.entry(), willing: ["Romance"] })
  })
}

test "someone who withdraws after opening day can join the reserve, but can't ask again" {
  play(() => {
    circle = gather(opening_day: 2)
    move_clock(march(3) - Clock.now())
    circle.ann.withdraw_entry()
    circle.ann.enter(offering(["Ghosts"]))
    expect circle.board().cases.map(it => it.recipient) == ["Bo", "Cy"]
    expect circle.board().writers.filter(it => not it.has_request).map(it => it.name)
      == ["Ann", "Di"]
    expect circle.ann.enter(asking("Ghosts", ["Ghosts"])) fails e
      and e.message == "This exchange has opened, so it isn't taking requests."
  })
}

test "a topic can't be removed while someone has asked for it or ticked it" {
  play(() => {
    (mo, _) = invited("mo", :moderator)
    id = mo.send(Server.exchanges.start(spring()))
    _ = joined("ann").send(Server.entries.save(id, Edit.of(Entry {}, asking("Ghosts", ["Heists"]))))
    for topic in ["Ghosts", "Heists", "Romance"] {
      reply = mo.post_call(listing_topics(mo, id, spring().topics.filter(it => it != topic)))
      expect if topic == "Romance" { reply.status() == 200 } else { reply.contains("has to stay") }
    }
  })
}

// ## Through the page

test "a member takes part, drops their request, and withdraws" with test_tabs {
  play(() => {
    id = invited("mo", :moderator).0.send(Server.exchanges.start(spring()))
    tab = joined("ann").open_tab("/exchanges/{id}")
    tab.click("Take part")
    tab.type("Topic", "Heists")
    tab.type("A note for your writer", "No guns.")
    tab.click("Save my entry")
    expect tab.is_visible("Tick at least one topic that you're willing to write.")
    tab.click("Romance")
    tab.click("Ghosts")
    tab.click("Save my entry")
    expect tab.is_visible("You asked for Heists") and tab.is_visible("No guns.")
    expect tab.texts(css(".entry .badges .topic")) == ["Ghosts", "Romance"]

    tab.click("Change my entry")
    tab.click("I'd like a story")
    tab.click("Save my entry")
    expect tab.has_text(css(".entry"), "in reserve for rescues")
    tab.click("Withdraw")
    tab.click("Withdraw my entry")
    expect tab.is_visible("Take part")
  })
}

test "a moderator who joins the desk is only asked what they'd write" with test_tabs {
  play(() => {
    id = invited("mo", :moderator).0.send(Server.exchanges.start(spring()))
    tab = invited("max", :moderator).0.open_tab("/exchanges/{id}")
    tab.click("Help to run it")
    tab.click("Join the desk")
    tab.click("Offer to write")
    expect not tab.is_visible("I'd like a story")
    tab.click("Ghosts")
    tab.click("Save my entry")
    expect tab.texts(css(".entry .topic")) == ["Ghosts"]
  })
}

test "a member who is given a writer while changing their entry can still save their ticks"
    with test_tabs {
  play(() => {
    circle = gather()
    tab = circle.ann.open("/entry")
    tab.type("A note for your writer", "No clowns.")
    tab.click("Romance")
    circle.assign(circle.ann, circle.bo)
    wait(5s)
    expect tab.screen().contains("No clowns.")
    tab.click("Save my entry")
    expect circle.ann.entry() == asking("Ghosts", ["Ghosts", "Heists", "Romance"])
  })
}

test "a newcomer whose form is open when the exchange opens can still offer to write"
    with test_tabs {
  play(() => {
    (circle, eve) = (gather(opening_day: 1), joined("eve"))
    wait(march(1) - Clock.now() - 10s)
    tab = eve.open_tab("/exchanges/{circle.id}/entry")
    tab.click("Ghosts")
    wait(20s)
    tab.click("Save my entry")
    expect eve.send(Server.entries.mine(circle.id)) == offering(["Ghosts"])
  })
}

test "a tick on a topic that's then removed doesn't stop the form" with test_tabs {
  play(() => {
    (mo, _) = invited("mo", :moderator)
    (id, ann) = (mo.send(Server.exchanges.start(spring())), joined("ann"))
    tab = ann.open_tab("/exchanges/{id}/entry")
    tab.type("Topic", "Heists")
    tab.click("Ghosts")
    tab.click("Romance")
    _ = mo.send(listing_topics(mo, id, ["Ghosts", "Heists"]))
    wait(5s)
    tab.click("Save my entry")
    expect ann.send(Server.entries.mine(id)).willing == ["Ghosts"]
  })
}

// What a member does in their entry form, and what happens elsewhere while it's open.
type Event =
  | switch_request
  | choose(Genre)
  | write_note
  | tick(Genre)
  | get_writer
  | lose_writer
  | set_last_topic(Genre)
  | join_desk
  | reach_opening_day

table Genre | label: Str {
  ghosts    | "Ghosts"
  heists    | "Heists"
  romance   | "Romance"
}

type Events = List<Event> where it.size <= 8

test "whatever happens while an entry form is open, it saves just what it shows" (
  has_entered: Bool,
  events: Events,
) with test_tabs {
  set_time_limit(5m)
  play(() => {
    mo = invited("mo", :moderator).0
    id = mo.send(Server.exchanges.start(Setup { ..spring(), opens_at: Clock.now() + 1m }))
    (ann, bo) = (newcomer(id, "Ann", role: :moderator), newcomer(id, "Bo"))
    bo.enter(offering(["Ghosts"]))
    if has_entered { ann.enter(asking("Ghosts", ["Ghosts"])) }
    tab = ann.open("/entry")
    for event in events {
      make_happen(event, tab, mo, ann, bo)
      wait(3s)
    }

    // She fills in whatever is missing, as far as she can see.
    if not tab.is_checked("Ghosts") { tab.click("Ghosts") }
    if tab.is_visible("Topic") { tab.type("Topic", "Ghosts") }
    shown = shown_entry(tab, ann.entry())
    tab.click("Save my entry")

    // If what's saved has changed under the form, the first press only points that out.
    if tab.is_visible("Save my entry") { tab.click("Save my entry") }
    expect ann.entry() == shown and tab.address() == "/exchanges/{id}"
  })
}

// Does nothing if that isn't possible just now.
fn make_happen(event: Event, tab: BrowserTab, mo: TestClient, ann: Player, bo: Player) {
  id = ann.exchange_id
  setup = mo.send(Server.exchanges.one(id)).setup
  match event {
    :switch_request => if tab.is_visible("I'd like a story") { tab.click("I'd like a story") }
    :choose(genre) => if tab.is_visible("Topic") and setup.topics.has(genre.label) {
      tab.type("Topic", genre.label)
    }
    :write_note => if tab.is_visible("Topic") { tab.type("A note for your writer", "No clowns.") }
    :tick(genre) => if setup.topics.has(genre.label) { tab.click(genre.label) }
    :get_writer => for case in mo.send(Server.desk.survey(id)).cases {
      _ = mo.post_call(Server.desk.assign(id, Seen.of(case.slot), bo.id, setup.opens_at))
    }
    :lose_writer => for it in bo.client.send(Server.writing.mine()) {
      _ = bo.client.post_call(Server.writing.hand_back(it.id))
    }
    :set_last_topic(genre) => {
      topics = spring().topics[..Int(genre) + 1].map(it => Text(it))
      _ = mo.post_call(listing_topics(mo, id, topics))
    }
    :join_desk => _ = ann.client.post_call(Server.exchanges.join_desk(id))
    :reach_opening_day => wait(1m)
  }
}

// A request that the form has no fields for stays as it was saved.
fn shown_entry(tab: BrowserTab, saved: Entry) -> Entry {
  ticked = tab.texts(css(".ticks label")).filter(it => tab.is_checked(it))
  willing = ticked.filter_map(it => TopicId.of(it))
  if not tab.is_visible("I'd like a story") { return Entry { ..saved, willing } }
  if not tab.is_checked("I'd like a story") { return Entry { willing } }
  request = Request { topic: tab.value("Topic"), wishes: tab.value("A note for your writer") }
  Entry { request, willing }
}
