import calls { Edit, Seen }
import test_tabs { css }
import server/scenarios { TestClient, anonymous, becomes_true, move_clock, wait }
import server/two_worlds
import ./account
import ./circle { Circle, Player, asking, gather, march, spring, tale }
import ./desk
import ./exchanges
import ./first_round
import ./main { play }
import ./people
import ./volunteers
import ./writing

with scenarios

test "a story is sealed until opening day, and then only its recipient can open it" {
  play(() => {
    circle = gather(opening_day: 1)
    (ann, opening, checking) =
      (circle.ann.client, Server.gifts.open(circle.id), Server.exchanges.one(circle.id))
    expect ann.send(checking).gift is :waiting
      and circle.di.client.send(checking).gift is :not_asked
    circle.assign(circle.ann, circle.bo, due: march(1))
    circle.bo.deliver("The Attic")

    wait(march(1) - Clock.now() - 1s)
    expect ann.send(checking).gift is :sealed
    expect ann.send(opening) fails e and e.message == "There's no story for you to open yet."

    wait(1s)
    expect ann.send(checking).gift is :ready
    expect ann.send(opening) == Gift {
      assignment_id: circle.bo.assignment().id,
      title: "The Attic",
      body: tale("The Attic").body,
      writer: "Bo",
    }

    for other in [copy circle.cy, copy circle.mo] { expect other.client.send(opening) fails _ }
  })
}

test "a story that's rescued after opening day can be read at once" {
  play(() => {
    circle = gather(opening_day: 1)
    circle.assign(circle.ann, circle.bo, due: march(1))
    wait(3h)
    circle.assign(circle.ann, circle.di)
    expect circle.ann.client.send(Server.exchanges.one(circle.id)).gift is :late
    circle.di.deliver("The Cellar")
    expect circle.ann.client.send(Server.gifts.open(circle.id)).writer == "Di"
  })
}

test "a recipient's envelope opens by itself on opening day" with test_tabs {
  play(() => {
    circle = gather(opening_day: 1)
    circle.assign(circle.ann, circle.bo, due: march(1))
    circle.bo.deliver("The Attic")
    wait(march(1) - Clock.now() - 20s)

    tab = circle.ann.open("/story")
    expect tab.is_visible("There's no story for you to open yet.")
    tab.visit("/exchanges/{circle.id}/entry")
    expect tab.is_visible("Your request has a writer now, so it can't be changed.")
    tab.click("Cancel")
    expect tab.is_visible("Sealed until March 1, 2027") and not tab.is_visible("Withdraw")

    expect becomes_true(30s, () => tab.is_visible("Read your story"))
    wait(1s)
    tab.click("Read your story")
    expect tab.texts(css(".story hgroup > *"))
      == ["The Attic", "Written for you by Bo", "6 words, about 1 minute"]
    expect tab.has_text(css(".story-text"), "This is The Attic.")
    tab.click("Exchanges")
    expect tab.texts(css(".exchange-card .status")) == ["Your story is ready to read"]
    expect circle.cy.open().is_visible("Your story is running late")
  })
}

test "a story outlasts its writer's tick and entry, and has their present name" with test_tabs {
  play(() => {
    circle = gather()
    circle.assign(circle.ann, circle.bo)
    circle.bo.enter(asking("Heists", ["Romance"]))
    expect circle.case_of(circle.ann).writer == "Bo"
    circle.bo.deliver("The Attic")
    circle.bo.withdraw_entry()
    expect circle.board().cases.map(it => (it.recipient, it.standing, it.writer))
      == [("Cy", :unassigned, none), ("Ann", :delivered, some("Bo"))]
    expect circle.board().writers.map(it => it.name) == ["Ann", "Cy", "Di"]

    circle.bo.rename("Robert")
    move_clock(march(21) - Clock.now())
    tab = account.signed_in("Ann").open_tab("/exchanges/{circle.id}/story")
    expect tab.texts(css(".story h1, .byline")) == ["The Attic", "Written for you by Robert"]
  })
}

// Each of these plays its scene twice, changing only the secret. The outsiders then make every call
// that the server has, and the test fails if any reply differs.

// These are the calls for which two_worlds can't make up arguments. Each outsider sends them as if
// they had guessed the request's true assignment, deadline and story.
fn pry(circle: Circle, recipient: Player, outsiders: [TestClient]) {
  slot = circle.case_of(recipient).slot
  id = slot.assignment_id else "none"
  guess = Version { assignment_id: id, title: "The Attic", body: tale("The Attic").body }
  renaming = circle.renaming("Ghosts", "GHOSTS")
  for outsider in outsiders {
    name = outsider.send(Server.account.my_name()) catch _ { "Nobody" }
    _ = outsider.post_call(Server.account.rename(Edit.of(name, "Cy")))
    _ = outsider.post_call(renaming)
    _ = outsider.post_call(Server.desk.suggestions(circle.id, recipient.id))
    _ = outsider.post_call(Server.desk.move_deadline(circle.id, Seen.of(slot), march(9)))
    _ = outsider.post_call(Server.desk.assign(circle.id, Seen.of(slot), circle.cy.id, march(9)))
    _ = outsider.post_call(
      Server.writing.deliver(id, Edit.of(some(tale("The Attic")), some(tale("Forged"))))
    )
    _ = outsider.post_call(Server.gifts.send_back(circle.id, Seen.of(guess)))
    _ = outsider.post_call(Server.writing.hand_back(id))
    _ = outsider.post_call(Server.writing.offer_again(id))
    _ = outsider.post_call(Server.people.withdraw(circle.cy.id))
  }
}

// Max is a moderator, though not at this desk, and is writing for Bo.
fn add_max(circle: Circle) -> Player {
  max = circle.add("Max", asking("Ghosts", ["Heists"]), role: :moderator)
  circle.assign(circle.bo, max)
  max
}

// What becomes of the secret writer, who is Cy in one world and Di in the other.
type Fate = stays | steps_in | is_replaced | hands_back | leaves

test "no call tells a recipient who their writer is or was, even if the recipient is a moderator" {
  set_time_limit(20m)
  fate: Fate = each(:stays, :steps_in, :is_replaced, :hands_back, :leaves)
  two_worlds.run(play, worlds => {
    circle = gather()
    max = add_max(circle)
    if fate is :steps_in { circle.assign(max, circle.ann) }
    (to_cy, to_di) = (circle.assigning(max, circle.cy), circle.assigning(max, circle.di))
    outsiders = [copy max.client, copy circle.ann.client]
    _ = worlds.secretly_either(
      owner: circle.mo.client,
      outsiders: outsiders,
      () => circle.mo.client.post_call(to_cy),
      () => circle.mo.client.post_call(to_di),
    )

    match fate {
      :stays | :steps_in => {}
      :is_replaced => circle.assign(max, circle.ann)
      :hands_back => {
        writer = if circle.case_of(max).writer == "Cy" { circle.cy } else { circle.di }
        writer.hand_back()
      }
      :leaves => max.client.send(Server.people.set_disabled(circle.cy.id, true))
    }

    pry(circle, max, outsiders)
  })
}

test "no call tells a recipient that their writer has been replaced" {
  set_time_limit(10m)
  two_worlds.run(play, worlds => {
    circle = gather()
    circle.assign(circle.ann, circle.bo)
    (replacing, outsiders) =
      (circle.assigning(circle.ann, circle.di, due: march(15)), [copy circle.ann.client])
    _ = worlds.secretly(
      owner: circle.mo.client,
      outsiders: outsiders,
      () => circle.mo.client.post_call(replacing),
    )
    pry(circle, circle.ann, outsiders)
  })
}

test "no call tells a recipient of a call for volunteers, or that it was taken or ran out" {
  set_time_limit(10m)
  ending = each("stays open", "is taken", "runs out")
  two_worlds.run(play, worlds => {
    circle = gather()
    max = add_max(circle)
    circle.assign(max, circle.cy, due: march(1))
    wait(3h)

    // He does see the calls that are posted before and after his own.
    _ = circle.call_for(circle.ann)
    var id = "none"
    _ = worlds.secretly(owner: circle.mo.client, outsiders: [copy max.client], () => {
      reply = circle.mo.client.post_call(circle.calling_for(max, due: march(1) + 1h))
      id = circle.open_call(max)
      if ending == "is taken" { circle.di.take_call(id) }
      reply
    })

    _ = circle.call_for(circle.cy)
    if ending == "runs out" { wait(1h) }
    _ = max.client.post_call(Server.volunteers.take_call(id))
    _ = max.client.post_call(Server.desk.withdraw_call(circle.id, id))
    pry(circle, max, [copy max.client])
  })
}

// The call that accepts the first shuffle in which this writer gets this request.
fn matching(circle: Circle, recipient: Player, writer: Player) -> calls.ExportCall<()> {
  for shuffle in 0..20 {
    pairs = circle.mo.client.send(Server.first_round.proposal(circle.id, shuffle))
    if pairs.any(it => it.slot.recipient_id == recipient.id and it.writer_id == writer.id) {
      return Server.first_round.accept(circle.id, shuffle, Seen.of(pairs), march(10))
    }
  }

  panic("no shuffle pairs them")
}

test "no call tells a recipient whom they were matched with" {
  set_time_limit(10m)
  two_worlds.run(play, worlds => {
    circle = gather()
    max = add_max(circle)
    eve = circle.add("Eve", asking("Ghosts", ["Ghosts"]))
    (to_cy, to_eve) = (matching(circle, max, circle.cy), matching(circle, max, eve))
    _ = worlds.secretly_either(
      owner: circle.mo.client,
      outsiders: [copy max.client],
      () => circle.mo.client.post_call(to_cy),
      () => circle.mo.client.post_call(to_eve),
    )

    pry(circle, max, [copy max.client])
  })
}

test "a recipient learns nothing by matching the same writers at a desk of their own" {
  set_time_limit(10m)
  two_worlds.run(play, worlds => {
    circle = gather()
    max = add_max(circle)
    own_id = max.client.send(Server.exchanges.start(spring()))
    for writer in [copy circle.cy, copy circle.di] {
      Player { ..writer, exchange_id: own_id }.enter(asking("Ghosts", ["Ghosts"]))
    }

    (to_cy, to_di) = (circle.assigning(max, circle.cy), circle.assigning(max, circle.di))
    _ = worlds.secretly_either(
      owner: circle.mo.client,
      outsiders: [copy max.client],
      () => circle.mo.client.post_call(to_cy),
      () => circle.mo.client.post_call(to_di),
    )

    pairs = max.client.send(Server.first_round.proposal(own_id, 1))
    expect pairs.size == 2
    max.client.send(Server.first_round.accept(own_id, 1, Seen.of(pairs), march(10)))
    pry(circle, max, [copy max.client])
  })
}

test "no call tells a recipient anything about their story before opening day" {
  set_time_limit(10m)
  two_worlds.run(play, worlds => {
    circle = gather()
    circle.assign(circle.ann, circle.bo)
    delivering = circle.bo.delivering("The Attic")
    _ = worlds.secretly(
      owner: circle.bo.client,
      outsiders: [copy circle.ann.client, anonymous()],
      () => circle.bo.client.post_call(delivering),
    )

    pry(circle, circle.ann, [copy circle.ann.client, anonymous()])
  })
}

test "no call shows the desk what's in a story, even after opening day or once it's sent back" {
  set_time_limit(10m)
  is_sent_back = each(false, true)
  two_worlds.run(play, worlds => {
    circle = gather(opening_day: 1)
    circle.rename_topic("Romance", "Love")
    wait(3h)
    circle.assign(circle.ann, circle.bo)
    (attic, cellar) = (circle.bo.delivering("The Attic"), circle.bo.delivering("The Cellar"))
    _ = worlds.secretly_either(
      owner: circle.bo.client,
      outsiders: [copy circle.mo.client],
      () => circle.bo.client.post_call(attic),
      () => circle.bo.client.post_call(cellar),
    )

    if is_sent_back { circle.ann.send_back() }
    pry(circle, circle.ann, [copy circle.mo.client])
  })
}
