// A moderator mends a topic's name.
import calls { Edit, Seen }
import tasks
import server/scenarios { checkpoint, kill, move_clock, start, wait }
import ./account { signed_in }
import ./circle { Circle, Player, asking, march, newcomer, offering, spring }
import ./desk
import ./entries { Entry, Request }
import ./exchanges { Setup }
import ./main { play }
import ./people { invited }
import ./volunteers
import ./writing

with scenarios

const anns_entry = Entry {
  request: Request { topic: "Gosts", wishes: "Gosts in a lighthouse" },
  willing: ["Heists"],
}

fn misspelled_setup() -> Setup { Setup { ..spring(), topics: ["Gosts", "Heists", "Romance"] } }

// Ann's is the only request, for Gosts, which only Bo and Cy have ticked.
fn misspelled() -> Circle {
  (client, mo_id) = invited("Mo", :moderator)
  id = client.send(Server.exchanges.start(misspelled_setup()))
  circle = Circle {
    id,
    mo: Player { client, id: mo_id, exchange_id: id },
    ann: newcomer(id, "Ann"),
    bo: newcomer(id, "Bo"),
    cy: newcomer(id, "Cy"),
    di: newcomer(id, "Di"),
  }

  circle.ann.enter(anns_entry)
  circle.bo.enter(offering(["Gosts"]))
  circle.cy.enter(offering(["Gosts"]))
  circle.di.enter(offering(["Heists"]))
  circle
}

fn names(circle: Circle) -> List<Text> { circle.topics().map(it => it.name) }

fn suggested_for_ann(circle: Circle) -> List<Text> {
  circle.case_of(circle.ann).shortlist.map(it => it.name)
}

fn seat_max(circle: Circle) -> Player {
  max = newcomer(circle.id, "Max", role: :moderator)
  max.client.send(Server.exchanges.join_desk(circle.id))
  max
}

test "a renamed topic keeps its place, its request and its ticks, and nobody is mailed" {
  play(() => {
    circle = misspelled()
    other_id = circle.mo.client.send(Server.exchanges.start(misspelled_setup()))
    wait(1m)
    since = checkpoint()
    circle.rename_topic("Gosts", "  Ghosts ")
    wait(1m)
    for _ in 0..2 {
      expect circle.ann.client.send(Server.exchanges.one(circle.id)).setup == spring()
      expect circle.ann.client.send(Server.exchanges.one(other_id)).setup == misspelled_setup()
      expect circle.ann.entry() == anns_entry and circle.topic("Ghosts").id == "Gosts"
      expect circle.case_of(circle.ann).topic_name == "Ghosts"
      expect suggested_for_ann(circle) == ["Bo", "Cy"]
      kill()
      start([])
    }

    expect since.outgoing_calls("MAIL ").is_empty()
    circle.assign(circle.ann, circle.bo)
    wait(1m)
    expect since.outgoing_calls("MAIL ").size == 1
  })
}

test "a new name has 1 to 40 characters once it's trimmed, and isn't another topic's" {
  play(() => {
    circle = misspelled()
    before = circle.topics()
    expect circle.rename_topic("Gosts", " heists") fails e
      and e.message == "Another topic is called “Heists” already."
    for name in ["", "   ", "é".repeat(41)] {
      expect circle.rename_topic("Gosts", name) fails e
        and e.message == "Give the topic 1 to 40 characters."
    }

    circle.rename_topic("Gosts", "Gosts ")
    expect circle.topics() == before

    circle.rename_topic("Gosts", "GOSTS")
    circle.rename_topic("GOSTS", " {"é".repeat(40)} ")
    expect names(circle) == ["é".repeat(40), "Heists", "Romance"]
  })
}

test "only a moderator at its desk renames a topic, and only before opening day" {
  play(() => {
    (circle, admin) = (misspelled(), signed_in("admin"))
    (demoted, renaming) = (seat_max(circle), circle.renaming("Gosts", "Ghosts"))
    admin.send(Server.people.set_role(demoted.id, :member))
    for outsider in [copy circle.bo.client, copy admin, copy demoted.client] {
      expect outsider.send(renaming) fails e and e.kind is :forbidden
    }

    move_clock(march(each(20, 21)) - Clock.now())
    expect signed_in("Mo").send(renaming) fails e
      and e.message == "This exchange has opened, so it can't be changed."
    expect signed_in("Ann").send(Server.exchanges.one(circle.id)).setup == misspelled_setup()
  })
}

test "a rename is refused once its topic has been renamed or removed, even if that's undone" {
  play(() => {
    circle = misspelled()
    max = seat_max(circle).client
    (spirits, capers, love) = (
      circle.renaming("Gosts", "Spirits"),
      circle.renaming("Heists", "Capers"),
      circle.renaming("Romance", "Love"),
    )

    circle.rename_topic("Gosts", "Ghosts")
    expect max.send(spirits) fails e
      and e.message == "That topic has been changed since you began, and is now “Ghosts”."
    circle.list_topics(["Ghosts", "Heists", "Gosts"])
    expect max.send(spirits) fails e and e.code == "changed_elsewhere"
    expect max.send(love) fails e and e.message == "That topic has been removed."

    circle.list_topics(["Ghosts", "Heists", "Romance"])
    circle.rename_topic("Ghosts", "Gosts")
    expect max.send(spirits) fails e and e.code == "changed_elsewhere"
    expect max.send(love) fails e and e.code == "changed_elsewhere"
    max.send(capers)
    expect names(circle) == ["Gosts", "Capers", "Romance"]
  })
}

test "a renamed topic still has to stay, and a new one with its old name starts with nothing" {
  play(() => {
    circle = misspelled()
    circle.rename_topic("Gosts", "Ghosts")
    for kept in [["Heists", "Romance"], ["Gosts", "Heists"]] {
      expect circle.list_topics(kept.map(it => Text(it))) fails e
        and e.message == "Someone has chosen “Ghosts”, so it has to stay."
    }

    circle.list_topics(["Ghosts", "Heists", "Romance", "Gosts"])
    added = circle.topic("Gosts").id
    expect not circle.board().writers.any(it => it.willing.has(added))
    circle.di.enter(offering(["Heists", added]))
    expect circle.case_of(circle.ann).topic_name == "Ghosts"
    expect suggested_for_ann(circle) == ["Bo", "Cy"]
    expect circle.assign(circle.ann, circle.di) fails e
      and e.message == "That writer hasn't ticked “Ghosts”."
  })
}

test "a hand-back and an open call stay with their topic" {
  play(() => {
    circle = misspelled()
    circle.assign(circle.ann, circle.bo)
    circle.bo.client.send(Server.writing.hand_back(circle.bo.commission().id))
    call_id = circle.call_for(circle.ann)
    circle.rename_topic("Gosts", "Ghosts")
    expect suggested_for_ann(circle) == ["Cy"] and circle.bo.notices().is_empty()
    expect circle.case_of(circle.ann).standing is :handed_back
    expect circle.cy.notices().map(it => (it.id, it.topic, it.wishes))
      == [(call_id, "Ghosts", "Gosts in a lighthouse")]
    circle.cy.take_call(call_id)
  })
}

test "a hand-back doesn't pass to another topic with its name, and comes back with its own" {
  play(() => {
    circle = misspelled()
    circle.assign(circle.ann, circle.bo)
    circle.bo.client.send(Server.writing.hand_back(circle.bo.commission().id))
    circle.rename_topic("Gosts", "Ghosts")
    circle.ann.enter(asking("Heists", ["Heists"]))
    circle.bo.enter(offering(["Heists"]))
    circle.cy.withdraw()
    circle.list_topics(["Heists", "Gosts"])
    expect circle.cy.enter(offering(["Gosts"])) fails e
      and e.message == "“Ghosts” isn't one of this exchange's topics."

    circle.list_topics(["Heists", "Gosts", "Ghosts"])
    for (name, is_suggested) in [("Gosts", true), ("Ghosts", false)] {
      id = circle.topic(name).id
      circle.ann.enter(asking(id, ["Heists"]))
      circle.bo.enter(offering([id]))
      expect suggested_for_ann(circle).has("Bo") == is_suggested
    }
  })
}

test "an entry and an assignment that were begun before a rename go to the same topic" {
  play(() => {
    circle = misspelled()
    ticking = Server.entries.save(circle.id, Edit.of(circle.di.entry(), offering(["Gosts"])))
    assigning = circle.assigning(circle.ann, circle.di)
    circle.rename_topic("Gosts", "Ghosts")
    circle.rename_topic("Romance", "Gosts")
    _ = circle.di.client.send(ticking)
    circle.mo.client.send(assigning)
    expect circle.di.commission().brief?.topic == "Ghosts"
  })
}

test "of two renames at once of one topic, or to one name, just one is accepted" {
  play(() => {
    circle = misspelled()
    clients = [copy circle.mo.client, seat_max(circle).client]
    (topic, name, if_max_wins) = each(
      ("Gosts", "Spirits", "Spirits, Heists, Romance"),
      ("Heists", "ghosts", "Gosts, ghosts, Romance"),
    )

    renames = [circle.renaming("Gosts", "Ghosts"), circle.renaming(topic, name)]
    simulate(only: [], () => {
      statuses = tasks.map_index(2, i => clients[i].post_call(renames[i]).status() / 100)
      expect statuses.sorted() == [2, 4]
      expect names(circle).join(", ")
        == (if statuses[0] == 2 { "Ghosts, Heists, Romance" } else { if_max_wins })
    })
  })
}

test "a rename that's sent again after a crash renames once" {
  play(() => {
    circle = misspelled()
    (same_call, renaming) =
      (circle.mo.client.with_header("idempotency-key", "k1"), circle.renaming("Gosts", "Ghosts"))
    _ = simulate(() => same_call.post_call(renaming))
    same_call.send(renaming)
    expect circle.topic("Ghosts").revision == 1 and suggested_for_ann(circle) == ["Bo", "Cy"]
  })
}
