// A moderator mends a topic's name.
import calls { Edit, Seen }
import tasks
import test_tabs { BrowserTab, css }
import server/scenarios { checkpoint, kill, move_clock, start, wait }
import ./account { signed_in }
import ./circle {
  Circle, asking, begin_rename, convene, march, newcomer, offering, rename_by_form, spring,
}
import ./entries { Entry, Request }
import ./exchanges { Setup }
import ./main { play }
import ./people
import ./gifts

with scenarios

const anns_entry = Entry {
  request: Request { topic: "Gosts", wishes: "Gosts in a lighthouse" },
  willing: ["Heists"],
}

fn misspelled_setup() -> Setup { Setup { ..spring(), topics: ["Gosts", "Heists", "Romance"] } }

// Ann's is the only request, for Gosts, which only Bo and Cy have ticked.
fn misspelled() -> Circle {
  circle = convene(misspelled_setup())
  circle.ann.enter(anns_entry)
  circle.bo.enter(offering(["Gosts"]))
  circle.cy.enter(offering(["Gosts"]))
  circle.di.enter(offering(["Heists"]))
  circle
}

fn suggested_for_ann(circle: Circle) -> List<Text> {
  circle.case_of(circle.ann).shortlist.map(it => it.name)
}

test "a renamed topic keeps its place, its request and its ticks, and nobody is mailed" {
  play(() => {
    circle = misspelled()
    other_id = circle.mo.client.send(Server.exchanges.start(misspelled_setup()))
    wait(1m)
    since = checkpoint()
    circle.rename_topic("Gosts", "  Ghosts ")
    wait(1m)
    for _ in 0..2 {
      expect circle.ann.client.send(Server.exchanges.one(circle.id)).setup == spring()
      expect circle.ann.client.send(Server.exchanges.one(other_id)).setup == misspelled_setup()
      expect circle.ann.entry() == anns_entry and circle.topic("Ghosts").id == "Gosts"
      expect circle.case_of(circle.ann).topic_name == "Ghosts"
      expect suggested_for_ann(circle) == ["Bo", "Cy"]
      kill()
      start([])
    }

    expect since.outgoing_calls("MAIL ").is_empty()
    circle.assign(circle.ann, circle.bo)
    wait(1m)
    expect since.outgoing_calls("MAIL ").size == 1
  })
}

test "a new name has 1 to 40 characters once it's trimmed, and isn't another topic's" {
  play(() => {
    circle = misspelled()
    before = circle.topics()
    expect circle.rename_topic("Gosts", " heists") fails e
      and e.message == "Another topic is called “Heists” already."
    for name in ["", "   ", "é".repeat(41)] {
      expect circle.rename_topic("Gosts", name) fails e
        and e.message == "Give the topic 1 to 40 characters."
    }

    circle.rename_topic("Gosts", "Gosts ")
    expect circle.topics() == before

    circle.rename_topic("Gosts", "GOSTS")
    circle.rename_topic("GOSTS", " {"é".repeat(40)} ")
    expect circle.topic_names() == ["é".repeat(40), "Heists", "Romance"]
  })
}

test "only a moderator at its desk renames a topic, and only before opening day" {
  play(() => {
    (circle, admin) = (misspelled(), signed_in("admin"))
    (demoted, renaming) = (circle.seat("Max"), circle.renaming("Gosts", "Ghosts"))
    admin.send(Server.people.set_role(demoted.id, :member))
    for outsider in [copy circle.bo.client, copy admin, copy demoted.client] {
      expect outsider.send(renaming) fails e and e.kind is :forbidden
    }

    move_clock(march(each(20, 21)) - Clock.now())
    expect signed_in("Mo").send(renaming) fails e
      and e.message == "This exchange has opened, so it can't be changed."
    expect signed_in("Ann").send(Server.exchanges.one(circle.id)).setup == misspelled_setup()
  })
}

test "a rename is refused once its topic has been renamed or removed, even if that's undone" {
  play(() => {
    circle = misspelled()
    max = circle.seat("Max").client
    (spirits, capers, love) = (
      circle.renaming("Gosts", "Spirits"),
      circle.renaming("Heists", "Capers"),
      circle.renaming("Romance", "Love"),
    )

    circle.rename_topic("Gosts", "Ghosts")
    expect max.send(spirits) fails e
      and e.message == "That topic has been changed since you began, and is now “Ghosts”."
    circle.list_topics(["Ghosts", "Heists", "Gosts"])
    expect max.send(spirits) fails e and e.code == "changed_elsewhere"
    expect max.send(love) fails e and e.message == "That topic has been removed."

    circle.list_topics(["Ghosts", "Heists", "Romance"])
    circle.rename_topic("Ghosts", "Gosts")
    expect max.send(spirits) fails e and e.code == "changed_elsewhere"
    expect max.send(love) fails e and e.code == "changed_elsewhere"
    max.send(capers)
    expect circle.topic_names() == ["Gosts", "Capers", "Romance"]
  })
}

test "a renamed topic still has to stay, and a new one with its old name starts with nothing" {
  play(() => {
    circle = misspelled()
    circle.rename_topic("Gosts", "Ghosts")
    for kept in [["Heists", "Romance"], ["Gosts", "Heists"]] {
      expect circle.list_topics(kept.map(it => Text(it))) fails e
        and e.message == "Someone has chosen “Ghosts”, so it has to stay."
    }

    circle.list_topics(["Ghosts", "Heists", "Romance", "Gosts"])
    added = circle.topic("Gosts").id
    expect not circle.board().writers.any(it => it.willing.has(added))
    circle.di.enter(offering(["Heists", added]))
    expect circle.case_of(circle.ann).topic_name == "Ghosts"
    expect suggested_for_ann(circle) == ["Bo", "Cy"]
    expect circle.assign(circle.ann, circle.di) fails e
      and e.message == "That writer hasn't ticked “Ghosts”."
  })
}

test "a hand-back and an open call stay with their topic" {
  play(() => {
    circle = misspelled()
    circle.assign(circle.ann, circle.bo)
    circle.bo.hand_back()
    call_id = circle.call_for(circle.ann)
    circle.rename_topic("Gosts", "Ghosts")
    expect suggested_for_ann(circle) == ["Cy"] and circle.bo.shown_calls().is_empty()
    expect circle.case_of(circle.ann).standing is :handed_back
    expect circle.cy.shown_calls().map(it => (it.id, it.topic, it.wishes))
      == [(call_id, "Ghosts", "Gosts in a lighthouse")]
    circle.cy.take_call(call_id)
  })
}

test "a hand-back doesn't pass to another topic with its name, and comes back with its own" {
  play(() => {
    circle = misspelled()
    circle.assign(circle.ann, circle.bo)
    circle.bo.hand_back()
    circle.rename_topic("Gosts", "Ghosts")
    circle.ann.enter(asking("Heists", ["Heists"]))
    circle.bo.enter(offering(["Heists"]))
    circle.cy.withdraw_entry()
    circle.list_topics(["Heists", "Gosts"])
    expect circle.cy.enter(offering(["Gosts"])) fails e
      and e.message == "“Ghosts” isn't one of this exchange's topics."

    circle.list_topics(["Heists", "Gosts", "Ghosts"])
    for (name, is_suggested) in [("Gosts", true), ("Ghosts", false)] {
      id = circle.topic(name).id
      circle.ann.enter(asking(id, ["Heists"]))
      circle.bo.enter(offering([id]))
      expect suggested_for_ann(circle).has("Bo") == is_suggested
    }
  })
}

test "an entry and an assignment that were begun before a rename go to the same topic" {
  play(() => {
    circle = misspelled()
    ticking = Server.entries.save(circle.id, Edit.of(circle.di.entry(), offering(["Gosts"])))
    assigning = circle.assigning(circle.ann, circle.di)
    circle.rename_topic("Gosts", "Ghosts")
    circle.rename_topic("Romance", "Gosts")
    _ = circle.di.client.send(ticking)
    circle.mo.client.send(assigning)
    expect circle.di.assignment().brief?.topic == "Ghosts"
  })
}

test "of two renames at once of one topic, or to one name, just one is accepted" {
  play(() => {
    circle = misspelled()
    clients = [copy circle.mo.client, circle.seat("Max").client]
    (topic, name, if_max_wins) = each(
      ("Gosts", "Spirits", "Spirits, Heists, Romance"),
      ("Heists", "ghosts", "Gosts, ghosts, Romance"),
    )

    renames = [circle.renaming("Gosts", "Ghosts"), circle.renaming(topic, name)]
    simulate(only: [], () => {
      statuses = tasks.map_index(2, i => clients[i].post_call(renames[i]).status() / 100)
      expect statuses.sorted() == [2, 4]
      expect circle.topic_names().join(", ")
        == (if statuses[0] == 2 { "Ghosts, Heists, Romance" } else { if_max_wins })
    })
  })
}

test "a rename that's sent again after a crash renames once" {
  play(() => {
    circle = misspelled()
    (same_call, renaming) =
      (circle.mo.client.with_header("idempotency-key", "k1"), circle.renaming("Gosts", "Ghosts"))
    _ = simulate(() => same_call.post_call(renaming))
    same_call.send(renaming)
    expect circle.topic("Ghosts").revision == 1 and suggested_for_ann(circle) == ["Bo", "Cy"]
  })
}

// ## Through the page

test "a moderator renames a topic in Settings, and every screen has its new name" with test_tabs {
  play(() => {
    circle = misspelled()
    mo = circle.mo.open("/settings")
    rename_by_form(mo, "Gosts", "heists")
    expect mo.is_visible("Another topic is called “Heists” already.")
    mo.type("New name", " Ghosts  ")
    mo.click("Rename the topic")
    expect mo.texts(css(".renaming li p")) == spring().topics and not mo.screen().contains("Gosts")

    mo.click("Rescue desk")
    expect mo.texts(css(".case h3, .case .topic")) == ["Ann", "Ghosts"]
    expect mo.is_visible("Assign Bo to Ann") and mo.is_visible("Assign Cy to Ann")
    mo.click("Requests")
    expect mo.texts(css("td .topic")) == ["Ghosts"]
    mo.click("Writers")
    expect mo.texts(css("td.wrap")) == ["Heists", "Ghosts", "Ghosts", "Heists"]

    expect circle.ann.client.open_tab("/").texts(css(".exchange-card .topic")) == spring().topics
    expect newcomer(circle.id, "Eve").open().texts(css(".topic")) == spring().topics
    ann = circle.ann.open()
    expect ann.is_visible("You asked for Ghosts") and ann.is_visible("Gosts in a lighthouse")
    ann.click("Change my entry")
    expect ann.texts(css("option")) == ["Choose one", "Ghosts", "Heists", "Romance"]
    for writer in [copy circle.bo, copy circle.cy] {
      tab = writer.open()
      expect tab.texts(css(".entry .topic")) == ["Ghosts"]
      tab.click("Change my entry")
      expect tab.texts(css(".ticks label")) == spring().topics and tab.is_checked("Ghosts")
    }
  })
}

test "the desk's dialogs and warnings have the new name too" with test_tabs {
  play(() => {
    circle = misspelled()
    circle.bo.enter(asking("Romance", ["Gosts"]))
    circle.rename_topic("Gosts", "Ghosts")
    circle.rename_topic("Romance", "Love")
    mo = circle.mo.open("/desk")
    expect mo.has_text(css(".shortlist .alert"), "Nobody else is willing to write “Love”.")
    mo.click("Match them up")
    expect mo.texts(css(".pairs .topic")) == ["Ghosts"]
    mo.click("Cancel")
    mo.click("Requests")
    mo.click("Actions for Bo")
    mo.click("Assign a writer")
    expect mo.has_text(css("dialog .alert"), "Nobody else is willing to write “Love”.")
  })
}

test "a writer delivers from the screen that they had open before the rename" with test_tabs {
  play(() => {
    circle = misspelled()
    circle.assign(circle.ann, circle.bo)
    bo = circle.bo.open_assignment()
    bo.type("Title", "Gosts at Sea")
    bo.type("Story", "The Gosts kept the light.")
    circle.rename_topic("Gosts", "Ghosts")
    wait(5s)
    expect bo.texts(css(".brief .topic")) == ["Ghosts"]
    expect circle.bo.assignment().brief?.due == march(10)
    bo.click("Deliver the story")
    bo.close()

    move_clock(march(20) - Clock.now())
    gift = signed_in("Ann").send(Server.gifts.open(circle.id))
    expect (gift.title, gift.body) == ("Gosts at Sea", "The Gosts kept the light.")
  })
}

test "a moderator who had begun is refused when another renames the topic first" with test_tabs {
  play(() => {
    circle = misspelled()
    max = circle.seat("Max").open("/settings")
    begin_rename(max, "Gosts", "Spirits")
    circle.rename_topic("Gosts", "Ghosts")
    wait(5s)
    for _ in 0..2 {
      max.click("Rename the topic")
      expect max.is_visible("That topic has been changed since you began, and is now “Ghosts”.")
      expect circle.topic_names() == spring().topics
    }

    max.reload()
    max.click("Rename Heists")
    expect max.value("New name") == "Heists"
    max.click("Cancel")
    rename_by_form(max, "Ghosts", "Spirits")
    expect circle.topic_names() == ["Spirits", "Heists", "Romance"]
  })
}

test "an open entry form keeps its choices through a rename" with test_tabs {
  play(() => {
    circle = misspelled()
    di = circle.di.open("/entry")
    di.click("I'd like a story")
    di.type("Topic", "Gosts")
    di.click("Gosts")
    circle.rename_topic("Gosts", "Ghosts")
    circle.list_topics(["Ghosts", "Heists", "Romance", "Gosts"])
    wait(5s)
    expect di.is_checked("Ghosts") and not di.is_checked("Gosts")
    di.click("Save my entry")
    expect di.is_visible("You asked for Ghosts")
    expect di.texts(css(".entry .badges .topic")) == ["Ghosts", "Heists"]

    di.click("Change my entry")
    di.type("Topic", "Gosts")
    di.click("Ghosts")
    di.click("Gosts")
    di.click("Save my entry")
    expect di.is_visible("You asked for Gosts") and suggested_for_ann(circle) == ["Bo", "Cy"]
    expect di.texts(css(".entry .badges .topic")) == ["Heists", "Gosts"]
  })
}

test "saving Settings that were begun before a rename doesn't undo it" with test_tabs {
  play(() => {
    circle = misspelled()
    mo = circle.mo.open("/settings")
    mo.type("Guidelines", "No Gosts in sheets.")
    rename_by_form(mo, "Romance", "Love, requited")
    mo.click("Save changes")
    setup = circle.mo.client.send(Server.exchanges.one(circle.id)).setup
    expect setup.guidelines == "No Gosts in sheets."
    expect setup.topics == ["Gosts", "Heists", "Love, requited"]
  })
}

test "a volunteer who is confirming sees the new name, and gets the call" with test_tabs {
  play(() => {
    circle = misspelled()
    _ = circle.call_for(circle.ann)
    cy = circle.cy.open()
    cy.click("Take this call")
    circle.rename_topic("Gosts", "Ghosts")
    wait(5s)
    expect cy.is_visible("Write this story on “Ghosts”?")
    cy.click("Take the call")
    expect circle.case_of(circle.ann).writer == "Cy"
  })
}
