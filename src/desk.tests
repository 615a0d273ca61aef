import tasks
import test_tabs { BrowserTab, css }
import server/scenarios { anonymous, becomes_true, wait }
import ./account { signed_in }
import ./circle { asking, gather, march, newcomer, offering, opening_moved, spring }
import ./main { play }
import ./exchanges
import ./first_round
import ./people

with scenarios

test "when a deadline passes, the recipient is uncovered and the least busy are suggested first" {
  play(() => {
    circle = gather()
    circle.assign(circle.ann, circle.bo, due: march(1))
    circle.assign(circle.bo, circle.cy)
    expect circle.case_of(circle.ann).standing is :writing

    wait(3h)
    case = circle.case_of(circle.ann)
    expect case.standing is :overdue
    expect case.shortlist.map(it => (it.name, it.unfinished)) == [("Di", 0), ("Cy", 1)]

    circle.assign(circle.ann, circle.di)
    rescued = circle.case_of(circle.ann)
    expect rescued.standing is :writing and rescued.writer == "Di"
    expect circle.board().writers.map(it => (it.name, it.unfinished, it.dropped))
      == [("Ann", 0, 0), ("Bo", 0, 1), ("Cy", 1, 0), ("Di", 1, 0)]
  })
}

test "nobody is assigned their own request, or a topic that they didn't tick" {
  play(() => {
    circle = gather()
    expect circle.assign(circle.ann, circle.ann) fails e and e.message.contains("their own story")
    expect circle.assign(circle.bo, circle.di) fails e
      and e.message.contains("hasn't ticked “Heists”")
    expect circle.assign(circle.bo, circle.mo) fails e and e.message.contains("hasn't ticked")
    circle.assign(circle.ann, circle.bo)
    expect circle.assign(circle.ann, circle.bo) fails e
      and e.message.contains("has this request already")
  })
}

test "a deadline is in the future, and no later than opening day until that has come" {
  play(() => {
    circle = gather(opening_day: 1)
    expect circle.assign(circle.ann, circle.bo, due: march(1) - 4h) fails e
      and e.message.contains("still to come")
    expect circle.assign(circle.ann, circle.bo, due: march(1) + 1m) fails e
      and e.message.contains("opening day")
    circle.assign(circle.ann, circle.bo, due: march(1))
    wait(3h)
    circle.assign(circle.ann, circle.di, due: march(9))
  })
}

test "a writer isn't assigned to a request that has changed or gone since the moderator saw it" {
  play(() => {
    circle = gather()
    stale = circle.assigning(circle.ann, circle.cy)
    circle.ann.enter(asking("Heists", ["Ghosts"]))
    expect circle.mo.client.send(stale) fails e and e.code == "changed_elsewhere"
    circle.ann.withdraw_entry()
    expect circle.mo.client.send(stale) fails e and e.message == "That request has been withdrawn."
  })
}

test "a request that has a writer can't be changed or withdrawn, but its member's ticks can" {
  play(() => {
    circle = gather()
    circle.assign(circle.ann, circle.bo)
    expect circle.ann.enter(asking("Heists", ["Ghosts"])) fails e
      and e.message.contains("has a writer")
    expect circle.ann.withdraw_entry() fails e and e.message.contains("has a writer")
    circle.ann.enter(asking("Ghosts", ["Romance"]))
  })
}

test "of two moderators who choose different substitutes at once, exactly one succeeds" {
  play(() => {
    (circle, admin) = (gather(), signed_in("admin"))
    admin.send(Server.exchanges.join_desk(circle.id))
    circle.assign(circle.ann, circle.bo)
    moderators = [copy circle.mo.client, admin]
    choices = [circle.assigning(circle.ann, circle.cy), circle.assigning(circle.ann, circle.di)]
    simulate(only: [], () => {
      replies = tasks.map_index(2, i => moderators[i].post_call(choices[i]))
      expect replies.count(it => it.status() == 200) == 1
      case = circle.case_of(circle.ann)
      expect case.writer == (if replies[0].status() == 200 { "Cy" } else { "Di" })
      expect case.former_writers.map(it => it.name) == ["Bo"]
    })
  })
}

test "the desk is closed to visitors, to members, and to an admin who hasn't joined it" {
  play(() => {
    circle = gather()
    for outsider in [anonymous(), copy circle.ann.client, signed_in("admin")] {
      expect outsider.send(Server.desk.survey(circle.id)) fails e
        and e.kind is :forbidden | :signed_out
      expect outsider.send(Server.desk.suggestions(circle.id, circle.ann.id)) fails e
        and e.kind is :forbidden | :signed_out
      expect outsider.send(circle.assigning(circle.ann, circle.bo)) fails e
        and e.kind is :forbidden | :signed_out
    }
  })
}

// access.tests can't try most of these as everyone, since each only works once.
test "a desk's decisions are refused from anyone else, even one who used to sit there" {
  play(() => {
    (circle, admin) = (gather(), signed_in("admin"))
    circle.assign(circle.ann, circle.bo)
    (demoted, disabled) = (circle.seat("Ex"), circle.seat("Gone"))
    admin.send(Server.people.set_role(demoted.id, :member))
    admin.send(Server.people.set_disabled(disabled.id, true))

    circle.assign(circle.add("Eve", asking("Ghosts", ["Heists"])), circle.di)
    circle.di.hand_back()
    call_id = circle.call_for(circle.cy)
    pairs = circle.mo.client.send(Server.first_round.proposal(circle.id, 1))
    decision = each(
      circle.assigning(circle.ann, circle.di),
      circle.moving_deadline(circle.ann, march(9)),
      Server.first_round.accept(circle.id, 1, Seen.of(pairs), march(10)),
      circle.calling_for(circle.bo),
      circle.calling_for_all(),
      Server.desk.withdraw_call(circle.id, call_id),
    )

    before = circle.board()
    for outsider in [copy circle.bo.client, admin, copy demoted.client] {
      expect outsider.send(decision) fails e and e.kind is :forbidden
    }

    for outsider in [anonymous(), copy disabled.client] {
      expect outsider.send(decision) fails e and e.kind is :signed_out
    }

    expect circle.board() == before
    circle.mo.client.send(decision)
    expect circle.board() != before
  })
}

test "opening day can't be moved ahead of a deadline, and only the desk moves deadlines" {
  play(() => {
    circle = gather()
    circle.assign(circle.ann, circle.bo, due: march(10))
    sooner = Server.exchanges.update(circle.id, opening_moved(march(9)))

    expect circle.mo.client.send(sooner) fails e and e.message.contains("Ann is due after that")

    moving = circle.moving_deadline(circle.ann, march(9))
    expect circle.bo.client.send(moving) fails e and e.kind is :forbidden
    circle.mo.client.send(moving)
    _ = circle.mo.client.send(sooner)
  })
}

test "opening day can't be moved ahead of a deadline that the desk doesn't list" {
  play(() => {
    circle = gather()
    circle.assign(circle.ann, circle.bo, due: march(10))
    circle.set_disabled(circle.ann, true)
    sooner = opening_moved(march(9))
    expect circle.mo.client.send(Server.exchanges.update(circle.id, sooner)) fails e
      and e.message.contains("Ann, who has left the circle, is due after that")
  })
}

test "a delivered story's deadline doesn't hold up opening day, and nor does another exchange's" {
  play(() => {
    circle = gather()
    circle.assign(circle.ann, circle.bo, due: march(10))
    sooner = opening_moved(march(9))
    other_id = circle.mo.client.send(Server.exchanges.start(spring()))
    _ = circle.mo.client.send(Server.exchanges.update(other_id, sooner))
    circle.bo.deliver("The Attic")
    expect circle.mo.client.send(Server.exchanges.update(circle.id, sooner)).opens_at == march(9)
  })
}

test "a writer's assignments count even when the desk doesn't list their recipients" {
  play(() => {
    circle = gather()
    eve = circle.add("Eve", asking("Ghosts", ["Romance"]))
    for writer in [copy circle.cy, copy circle.di, copy circle.cy, copy circle.bo] {
      circle.assign(circle.ann, writer)
    }

    circle.set_disabled(circle.ann, true)
    expect circle.bo.assignment().stage is :to_write
    expect circle.case_of(eve).shortlist.map(it => (it.name, it.unfinished, it.dropped))
      == [("Di", 0, 1), ("Cy", 0, 2), ("Bo", 1, 0)]
  })
}

// ## Through the page

test "the desk notices a missed deadline by itself, and a moderator picks a substitute"
    with test_tabs {
  play(() => {
    circle = gather()
    eve = circle.add("Eve", asking("Ghosts", ["Ghosts", "Heists"]))
    _ = circle.add("Flo", offering(["Ghosts"]))
    circle.assign(circle.bo, eve)
    eve.deliver("The Vault")
    circle.assign(eve, circle.cy)
    circle.assign(circle.ann, circle.bo, due: Clock.now() + 20s)

    tab = circle.mo.client.open_tab("/")
    tab.click(css(".exchange-card"))
    expect tab.texts(css(".coverage dd")) == ["1 of 4", "2", "1"]
    expect (tab.count(css(".shelf .delivered")), tab.count(css(".shelf .in-hand"))) == (1, 2)
    expect tab.texts(css(".case h3")) == ["Cy"]

    wait(30s)
    expect tab.texts(css(".coverage dd")) == ["1 of 4", "1", "2"]
    expect tab.texts(css("h2, .case h3"))
      == ["In need of rescue", "Ann", "Waiting for a first writer", "Cy"]
    expect tab.is_visible("Bo was due on Mar 1, 2027, 9:00 AM.")
    expect tab.texts(css(".shortlist .writer")) == [
      "Di 0 unfinished · in reserve",
      "Flo 0 unfinished · in reserve",
      "Eve 0 unfinished · 1 delivered",
      "Bo 1 unfinished",
    ]

    tab.click("See all 4 willing writers")
    expect tab.texts(css(".candidates strong")) == ["Di", "Flo", "Eve", "Cy"]
    tab.click("Cancel")
    tab.click("Assign Flo to Ann")
    expect tab.is_visible("This replaces Bo, who will no longer be able to deliver.")
    tab.type("Deadline", "2027-03-21T12:00")
    tab.click("Assign this writer")
    expect tab.is_visible("Choose a deadline no later than opening day.")
    tab.type("Deadline", "2027-03-15T12:00")
    tab.click("Assign this writer")
    expect tab.texts(css(".case h3")) == ["Cy"] and tab.is_visible("Ann has a writer.")
    rescued = circle.case_of(circle.ann)
    expect rescued.writer == "Flo" and rescued.slot.due == march(15)
  })
}

test "the desk says when nobody is willing, and a member is turned away from it" with test_tabs {
  play(() => {
    circle = gather()
    circle.bo.enter(asking("Heists", ["Ghosts"]))
    address = "/exchanges/{circle.id}/desk"
    expect circle.mo.client.open_tab(address)
      .has_text(css(".alert"), "Nobody else is willing to write “Romance”.")
    expect circle.ann.client.open_tab(address)
      .is_visible("Only the moderators who run this exchange can do that.")
  })
}

test "a writer who is given more time keeps their assignment, whatever an old screen says"
    with test_tabs {
  play(() => {
    circle = gather()
    circle.assign(circle.ann, circle.bo, due: march(1))
    wait(3h)
    (replacing, delivering) =
      (circle.assigning(circle.ann, circle.di), circle.bo.delivering("The Attic"))

    tab = circle.mo.open("/desk")
    tab.click("Give Bo more time")
    tab.type("Deadline", "2027-03-04T12:00")
    tab.click("Set the deadline")
    expect not tab.is_visible("In need of rescue") and circle.bo.assignment().brief?.due == march(4)
    expect circle.mo.client.send(replacing) fails e and e.code == "changed_elsewhere"
    _ = circle.bo.client.send(delivering)
  })
}

test "the tables show who writes for whom and how busy each is, and a writer is replaced from there"
    with test_tabs {
  play(() => {
    circle = gather()
    circle.assign(circle.bo, circle.cy, due: march(8))
    circle.cy.deliver("The Vault")
    circle.assign(circle.ann, circle.bo)
    tab = circle.mo.open("/requests")
    expect not tab.is_visible("Actions for Bo")
    tab.click("Actions for Ann")
    tab.click("Replace the writer")
    expect tab.count(css(".candidates input")) == 2 and tab.count(css(".candidates :checked")) == 0
    tab.click(css(".candidates strong", text: "Di"))
    tab.type("Deadline", "2027-03-15T12:00")
    tab.click("Assign this writer")
    expect table_rows(tab, columns: 6) == [
      "Cy|Romance|||No writer yet|",
      "Ann|Ghosts|Di|Mar 15, 2027, 12:00 PM|Being written|",
      "Bo|Heists|Cy|Mar 8, 2027, 12:00 PM|Delivered|",
    ]

    tab.click("Writers")
    expect table_rows(tab, columns: 5) == [
      "Ann|Ghosts, Heists|0|0|0",
      "Bo|Ghosts, Romance|0|0|1",
      "Cy|Ghosts, Heists|0|1|0",
      "Di In reserve|Ghosts|1|0|0",
    ]
  })
}

fn table_rows(tab: BrowserTab, columns: Int = 1) -> List<Text> {
  cells = tab.texts(css("tbody :is(th, td)"))
  var lines = List<Text>()
  for row in cells.chunks(columns) { lines.push(row.join("|")) }
  lines
}

test "someone who has left isn't suggested, and what they were writing needs a rescue"
    with test_tabs {
  play(() => {
    circle = gather()
    circle.assign(circle.ann, circle.bo)
    circle.assign(circle.bo, circle.cy)
    from_old_screen = circle.assigning(circle.cy, circle.bo)
    circle.set_disabled(circle.bo, true)
    expect circle.board().cases.map(it => (it.recipient, it.standing, it.willing_count))
      == [("Ann", :writer_left, 2), ("Cy", :unassigned, 0)]
    expect circle.mo.client.send(from_old_screen) fails e
      and e.message.contains("has left the circle")
    expect circle.mo.open("/desk").is_visible("Bo has left the circle.")
    tab = circle.cy.open_assignment()
    expect tab.is_visible("Bo has left the circle, and may never read this.")

    circle.set_disabled(circle.bo, false)
    expect circle.case_of(circle.ann).standing is :writing
    signed_in("admin").send(Server.people.set_disabled(circle.mo.id, true))
    expect circle.mo.client.send(from_old_screen) fails e and e.kind is :signed_out
  })
}
