// The desk calls for volunteers, and members answer.
import calls { Seen }
import tasks
import test_tabs { css }
import server/scenarios { checkpoint, kill, last_as_reply, move_clock, start, wait }
import ./account { signed_in }
import ./circle { Circle, Player, asking, bo_is_overdue, gather, march, newcomer, offering, spring }
import ./desk
import ./entries { Entry, Request }
import ./exchanges
import ./first_round
import ./main { play }
import ./state { ShownCall }
import ./writing

with scenarios

// The call is in neither their list nor their count, and is refused like one that never existed.
fn finds_closed(member: Player, id: Str) -> Bool {
  shown = member.shown_calls()
  refusal = member.client.post_call(Server.volunteers.take_call(id))
  not shown.any(it => it.id == id)
    and member.client.send(Server.exchanges.one(member.exchange_id)).open_calls == shown.size
    and refusal.body.contains("That call has closed")
    and refusal.status() == 404
    and refusal.body == member.client.post_call(Server.volunteers.take_call("never")).body
}

// ## Posting

test "a request has one open call, which is due in time and holds up opening day" {
  play(() => {
    circle = bo_is_overdue()
    expect circle.call_for(circle.ann, due: march(21)) fails e
      and e.message == "Choose a deadline no later than opening day."
    expect circle.call_for(circle.ann, due: march(10)) fails e
      and e.message == "Choose a deadline that's still to come."

    first = circle.call_for(circle.ann)
    expect circle.case_of(circle.ann).standing is :overdue
    expect circle.call_for(circle.ann) fails e and e.message.contains("has an open call")
    expect circle.move_opening(march(14)) fails e
      and e.message.contains("A call for volunteers is due")

    circle.withdraw_call(first)
    expect circle.case_of(circle.ann).call is none
    second = circle.call_for(circle.ann, due: march(13))
    expect circle.withdraw_call(first) fails e and e.message == "That call has closed"
    expect finds_closed(circle.cy, first)
    expect circle.case_of(circle.ann).call == some(:open(second, march(13)))
    circle.move_opening(march(13))
  })
}

test "a call that nobody takes by its deadline went unanswered, and another can follow it" {
  play(() => {
    circle = bo_is_overdue()
    id = circle.call_for(circle.ann, due: march(13))
    move_clock(48h)
    case = circle.case_of(circle.ann)
    expect case.standing is :overdue and case.call == some(:unanswered(march(13)))
    expect circle.withdraw_call(id) fails e and e.message == "That call has closed"
    expect finds_closed(circle.cy, id)
    expect circle.call_for(circle.ann) != id
  })
}

test "only those at its own desk post or withdraw a call" {
  play(() => {
    (circle, admin) = (bo_is_overdue(), signed_in("admin"))
    (posting, outsiders) = (circle.calling_for(circle.ann), [copy circle.cy.client, copy admin])
    for it in outsiders { expect it.send(posting) fails e and e.kind is :forbidden }

    id = circle.call_for(circle.ann)
    for it in outsiders {
      expect it.send(Server.desk.withdraw_call(circle.id, id)) fails e and e.kind is :forbidden
    }

    own_exchange = admin.send(Server.exchanges.start(spring()))
    expect admin.send(Server.desk.withdraw_call(own_exchange, id)) fails e and e.kind is :not_found
    expect circle.case_of(circle.ann).call is some(:open(_, _))
  })
}

test "there's no call from an old screen, for a covered request, or for someone who has left" {
  play(() => {
    circle = bo_is_overdue()
    from_old_screen = circle.calling_for(circle.ann)
    circle.set_disabled(circle.ann, true)
    expect circle.mo.client.send(from_old_screen) fails e and e.message.contains("has left")
    circle.set_disabled(circle.ann, false)

    circle.assign(circle.ann, circle.cy, due: march(12))
    expect circle.call_for(circle.ann) fails e and e.message.contains("is covered")
    move_clock(24h)
    expect circle.mo.client.send(from_old_screen) fails e and e.code == "changed_elsewhere"
    circle.cy.deliver("The Attic")
    expect circle.call_for(circle.ann) fails e and e.message.contains("is covered")
    expect circle.case_of(circle.ann).call is none
  })
}

// ## Closing

test "a call closes for good once its request has a writer with time, or its recipient leaves" {
  play(() => {
    circle = bo_is_overdue()
    id = circle.call_for(circle.ann)
    match each("more time", "substitute", "leaves") {
      "more time" => circle.move_deadline(circle.ann, march(12))
      "substitute" => circle.assign(circle.ann, circle.cy, due: march(12))
      else => {
        circle.set_disabled(circle.ann, true)
        circle.set_disabled(circle.ann, false)
      }
    }

    // It's overdue again on the 13th, and on the 15th the call's own deadline has come.
    for _ in 0..2 {
      move_clock(48h)
      case = circle.case_of(circle.ann)
      expect case.standing is :overdue and case.call is none and finds_closed(circle.di, id)
    }
  })
}

test "a call for a writer who has left stays open until they come back with time to write" {
  play(() => {
    circle = bo_is_overdue()
    id = circle.call_for(circle.ann)
    for is_disabled in [true, false, true] { circle.set_disabled(circle.bo, is_disabled) }
    circle.move_deadline(circle.ann, march(12))
    expect circle.case_of(circle.ann).call == some(:open(id, march(15)))

    circle.set_disabled(circle.bo, false)
    expect circle.case_of(circle.ann).standing is :writing
    circle.set_disabled(circle.bo, true)
    expect circle.case_of(circle.ann).call is none
  })
}

test "matching closes the calls of the requests that it covers, and no others" {
  play(() => {
    circle = gather()
    circle.bo.enter(asking("Heists", ["Ghosts"]))
    for it in [copy circle.ann, copy circle.cy] { _ = circle.call_for(it) }
    pairs = circle.mo.client.send(Server.first_round.proposal(circle.id, 1))
    circle.mo.client.send(Server.first_round.accept(circle.id, 1, Seen.of(pairs), march(10)))
    expect circle.case_of(circle.ann).call is none
    expect circle.case_of(circle.cy).call is some(:open(_, _))
  })
}

test "a call outlasts a hand-back and new ticks, but not a change to its request" {
  play(() => {
    circle = bo_is_overdue()
    id = circle.call_for(circle.ann)
    circle.bo.hand_back()
    entry = asking("Ghosts", ["Romance"])
    circle.ann.enter(entry)
    expect circle.case_of(circle.ann).call == some(:open(id, march(15)))

    match each("wishes", "topic", "reserve", "withdraws") {
      "wishes" =>
        circle.ann.enter(Entry { ..entry, request: Request { topic: "Ghosts", wishes: "" } })
      "topic" => circle.ann.enter(asking("Heists", ["Romance"]))
      "reserve" => circle.ann.enter(offering(["Romance"]))
      else => circle.ann.withdraw_entry()
    }

    circle.ann.enter(entry)
    expect circle.case_of(circle.ann).call is none
  })
}

test "the desk remembers an unanswered call until its recipient asks for another topic" {
  play(() => {
    circle = bo_is_overdue()
    _ = circle.call_for(circle.ann, due: march(12))
    move_clock(24h)
    circle.move_deadline(circle.ann, march(15))
    circle.bo.hand_back()
    circle.ann.enter(Entry {
      request: Request { topic: "Ghosts", wishes: "" },
      willing: ["Ghosts"],
    })

    expect circle.case_of(circle.ann).call == some(:unanswered(march(12)))
    circle.ann.enter(asking("Heists", ["Ghosts"]))
    expect circle.case_of(circle.ann).call is none
  })
}

test "a call closes when the overdue writer delivers, and stays closed if that's sent back" {
  play(() => {
    circle = bo_is_overdue()
    id = circle.call_for(circle.ann)
    circle.bo.deliver("The Attic")
    expect circle.case_of(circle.ann).standing is :delivered and finds_closed(circle.cy, id)

    circle.move_opening(march(12))
    move_clock(24h)
    circle.ann.send_back()
    expect circle.case_of(circle.ann).call is none and finds_closed(circle.cy, id)
  })
}

// ## Seeing and taking

test "members see a call that names nobody, and the first to take it replaces the writer" {
  play(() => {
    circle = bo_is_overdue()
    (eve, idle) = (circle.add("Eve", offering(["Heists"])), newcomer(circle.id, "Idle"))
    (from_old_screen, id) = (circle.bo.delivering("The Attic"), circle.call_for(circle.ann))
    shown = ShownCall {
      id,
      topic: "Ghosts",
      wishes: "Something with Ghosts, please.",
      due: march(15),
      obstacles: [],
    }

    for it in [copy circle.cy, copy circle.di] { expect it.shown_calls() == [shown] }
    for it in [copy eve, idle] {
      expect it.shown_calls() == [ShownCall { ..shown, obstacles: [:unticked] }]
    }

    expect eve.client.send(Server.exchanges.list())[0].open_calls == 1
    expect finds_closed(circle.ann, id) and finds_closed(circle.bo, id)

    circle.cy.take_call(id)
    taken = circle.cy.assignment()
    expect taken.recipient == "Ann" and taken.stage is :to_write and taken.brief?.due == march(15)
    expect circle.board().writers.map(it => (it.name, it.unfinished, it.dropped))[1..3]
      == [("Bo", 0, 1), ("Cy", 1, 0)]
    expect circle.bo.client.send(from_old_screen) fails e and e.message.contains("has ended")
    expect finds_closed(circle.di, id) and finds_closed(eve, id)
    circle.cy.hand_back()
    expect finds_closed(circle.di, id)
  })
}

test "of two who take a call at once after a restart, exactly one becomes its writer" {
  play(() => {
    circle = bo_is_overdue()
    taking = Server.volunteers.take_call(circle.call_for(circle.ann))
    kill()
    start([])
    rivals = [copy circle.cy.client, copy circle.di.client]
    simulate(only: [], () => {
      replies = tasks.map_index(2, i => rivals[i].post_call(taking))
      expect replies.count(it => it.status() == 200) == 1
      expect replies.count(it => it.body.contains("That call has closed")) == 1
      case = circle.case_of(circle.ann)
      expect case.writer == (if replies[0].status() == 200 { "Cy" } else { "Di" })
      expect case.former_writers.map(it => it.name) == ["Bo"]
    })
  })
}

test "someone with one unfinished story who takes two calls at once gets one of them" {
  play(() => {
    circle = gather()
    eve = circle.add("Eve", asking("Ghosts", ["Heists"]))
    circle.assign(circle.bo, circle.cy)
    takings = [copy circle.ann, eve].map(it => Server.volunteers.take_call(circle.call_for(it)))
    simulate(only: [], () => {
      replies = tasks.map_index(2, i => circle.cy.client.post_call(takings[i]))
      expect replies.count(it => it.status() == 200) == 1
      expect circle.cy.shown_calls().map(it => it.obstacles) == [[:too_busy]]
    })
  })
}

test "a member has to tick a call's topic to take it" {
  play(() => {
    circle = bo_is_overdue()
    (eve, id) = (circle.add("Eve", offering(["Heists"])), circle.call_for(circle.ann))
    expect eve.take_call(id) fails e and e.message == "You haven't ticked this topic."
    eve.enter(offering(["Ghosts"]))
    eve.take_call(id)
    expect circle.case_of(circle.ann).writer == "Eve"
  })
}

test "a writer who hands a request back doesn't see its call until they offer again" {
  play(() => {
    circle = bo_is_overdue()
    id = circle.call_for(circle.ann)
    circle.bo.hand_back()
    expect finds_closed(circle.bo, id) and circle.cy.shown_calls().size == 1
    circle.bo.offer_again()
    circle.bo.take_call(id)
    expect circle.case_of(circle.ann).writer == "Bo"
  })
}

test "an overdue story only stops a member in its own exchange" {
  play(() => {
    circle = bo_is_overdue()
    other = Circle { ..circle, id: circle.mo.client.send(Server.exchanges.start(spring())) }
    (ann, bo) = (
      Player { ..circle.ann, exchange_id: other.id },
      Player { ..circle.bo, exchange_id: other.id },
    )
    ann.enter(asking("Ghosts", ["Heists"]))
    bo.enter(offering(["Ghosts"]))
    id = other.call_for(ann)
    expect circle.bo.shown_calls().is_empty()
    bo.take_call(id)
  })
}

test "calls are listed by deadline and then by what they show, whoever asked first" {
  play(() => {
    circle = gather()
    eve = circle.add("Eve", Entry {
      request: Request { topic: "Ghosts", wishes: "Ash" },
      willing: ["Ghosts"],
    })

    for it in [copy circle.bo, copy circle.ann, eve] { _ = circle.call_for(it) }
    _ = circle.call_for(circle.cy, due: march(14))
    expect circle.di.shown_calls().map(it => it.wishes) == [
      "Something with Romance, please.",
      "Ash",
      "Something with Ghosts, please.",
      "Something with Heists, please.",
    ]
  })
}

// ## Calling for all, and the letters

// Who gets a letter for what `act` does, with a name for each letter.
fn mailed_by(act: fn()) -> List<Text> {
  wait(20s)
  since = checkpoint()
  act()
  wait(20s)
  var names = List<Text>()
  for name in ["ann", "bo", "cy", "di", "eve", "flo", "gus"] {
    for _ in since.outgoing_calls("MAIL {name}@example.com") { names.push(name) }
  }

  expect since.outgoing_calls("MAIL ").size == names.size
  names
}

// They ask for Ghosts, with no wishes, and tick only Romance.
fn add_reader(circle: Circle, name: Str) -> Player {
  request = Request { topic: "Ghosts", wishes: "" }
  circle.add(name, Entry { request, willing: ["Romance"] })
}

test "those who could take a call are mailed, and then both writers are when it's taken" {
  play(() => {
    circle = bo_is_overdue()
    _ = circle.add("Eve", offering(["Heists"]))
    circle.set_disabled(circle.add("Flo", offering(["Ghosts"])), true)
    since = checkpoint()
    expect mailed_by(() => { _ = circle.call_for(circle.ann) }) == ["cy", "di"]
    expect last_as_reply(since.outgoing_calls("MAIL cy@")).body.words().list().join(" ")
      == "The desk is calling for volunteers. The details are here: https://app.example/exchanges/{circle.id}"

    expect mailed_by(() => circle.cy.take_call(circle.open_call(circle.ann))) == ["bo", "cy"]
    expect last_as_reply(since.outgoing_calls("MAIL bo@")).body
      .starts_with("Your assignment has gone to another writer.")
  })
}

test "a call for all sends one letter each, and nobody takes a third unfinished story" {
  play(() => {
    circle = bo_is_overdue()
    (flo, gus) = (add_reader(circle, "Flo"), add_reader(circle, "Gus"))
    for it in [copy flo, copy gus] {
      circle.assign(it, circle.bo, due: march(12))
      id = circle.case_of(it).slot.assignment_id else panic("it was just assigned")
      circle.bo.client.send(Server.writing.hand_back(id))
    }

    expect mailed_by(() => circle.mo.client.send(circle.calling_for_all())) == ["ann", "cy", "di"]
    expect [copy circle.cy, copy circle.ann, copy circle.bo].map(it => it.shown_calls().size)
      == [3, 2, 0]
    expect circle.board().uncalled.is_empty()

    // Ids that counted up would begin alike, and Ann could see the gap where hers is.
    expect Set.of(circle.cy.shown_calls().map(it => Text(it.id.first_bytes(8)))).size == 3

    circle.cy.take_call(circle.open_call(flo))
    delivering_flos = circle.cy.delivering("The Attic")
    circle.cy.take_call(circle.open_call(circle.ann))
    expect circle.cy.take_call(circle.open_call(gus)) fails e
      and e.message == "You have two or more unfinished stories in this exchange."
    circle.withdraw_call(circle.open_call(gus))
    expect mailed_by(() => { _ = circle.call_for(gus) }) == ["ann", "di"]

    _ = circle.cy.client.send(delivering_flos)
    circle.cy.take_call(circle.open_call(gus))
    circle.assign(add_reader(circle, "Eve"), circle.cy, due: march(15))
    expect circle.board().writers.first_where(it => it.name == "Cy")?.unfinished == 3
  })
}

test "a call for all leaves out a first writer, and an overdue member can't take another call" {
  play(() => {
    circle = bo_is_overdue()
    flo = add_reader(circle, "Flo")
    circle.mo.client.send(circle.calling_for_all())
    expect circle.case_of(flo).call is none
    anns = circle.open_call(circle.ann)

    expect mailed_by(() => { _ = circle.call_for(flo) }) == ["ann", "cy", "di"]
    flos = circle.open_call(flo)
    expect circle.bo.shown_calls().map(it => (it.id, it.obstacles)) == [(flos, [:overdue])]
    expect circle.bo.take_call(flos) fails e
      and e.message == "You have a story overdue in this exchange."

    flo.enter(asking("Ghosts", ["Romance"]))
    expect finds_closed(circle.cy, flos) and circle.cy.shown_calls().map(it => it.id) == [anns]
  })
}

test "a call for all from an old screen posts nothing, though a change of name is harmless" {
  play(() => {
    circle = bo_is_overdue()
    (flo, gus) = (add_reader(circle, "Flo"), add_reader(circle, "Gus"))
    for it in [copy flo, copy gus] { circle.assign(it, circle.di, due: march(12)) }
    too_few = circle.calling_for_all()
    move_clock(24h)
    too_many = circle.calling_for_all()
    _ = circle.call_for(circle.ann, due: march(13))
    expect mailed_by(() => {
      for it in [copy too_few, copy too_many] {
        expect circle.mo.client.send(it) fails e and e.code == "changed_elsewhere"
      }

      expect circle.mo.client.send(circle.calling_for_all(due: march(21))) fails e
        and e.kind is :invalid
    }).is_empty()

    expect circle.cy.shown_calls().size == 1

    up_to_date = circle.calling_for_all()
    flo.rename("Zelda")
    circle.mo.client.send(up_to_date)
    expect circle.cy.shown_calls().map(it => it.due) == [march(13), march(15), march(15)]
  })
}

test "a writer whose story was sent back gets no call for it, and a replaced one does" {
  play(() => {
    circle = bo_is_overdue()
    circle.cy.take_call(circle.call_for(circle.ann))
    circle.cy.deliver("TBD")
    move_clock(march(21) - Clock.now())
    circle.ann.send_back()

    expect mailed_by(() => { _ = circle.call_for(circle.ann, due: march(25)) }) == ["bo", "di"]
    id = circle.open_call(circle.ann)
    expect finds_closed(circle.cy, id) and finds_closed(circle.ann, id)
    circle.di.take_call(id)
    circle.di.deliver("The Lantern")
    expect circle.ann.gift().title == "The Lantern" and circle.ann.gift().writer == "Di"
  })
}

test "a posting that's sent again after a crash posts once" {
  play(() => {
    circle = bo_is_overdue()
    (same_call, posting) =
      (circle.mo.client.with_header("idempotency-key", "k1"), circle.calling_for_all())
    _ = simulate(() => same_call.post_call(posting))
    same_call.send(posting)
    expect circle.cy.shown_calls().map(it => it.id) == [circle.open_call(circle.ann)]
  })
}

// ## Hand-backs

// Bo is overdue for Ann, Eve and Flo, who all asked for Ghosts, and each has a call. Returns the
// circle, and then those three.
fn three_calls() -> (Circle, List<Player>) {
  circle = gather()
  readers: List<Player> = [copy circle.ann, add_reader(circle, "Eve"), add_reader(circle, "Flo")]
  for it in readers { circle.assign(it, circle.bo) }
  move_clock(march(11) - Clock.now())
  circle.mo.client.send(circle.calling_for_all())
  (circle, readers)
}

fn take_and_hand_back(circle: Circle, volunteer: Player, recipient: Player) {
  volunteer.take_call(circle.open_call(recipient))
  volunteer.hand_back()
}

test "nobody empties the list of calls by taking each and handing it back" {
  play(() => {
    (circle, readers) = three_calls()
    for it in readers[..2] { take_and_hand_back(circle, circle.di, it) }
    third = circle.open_call(readers[2])
    expect circle.di.take_call(third) fails e and e.message.contains("hand-backs")
    expect circle.open_call(readers[2]) == third and circle.case_of(readers[2]).writer == "Bo"
  })
}

test "hand-backs count for good, and make no difference to the desk" with test_tabs {
  play(() => {
    (circle, readers) = three_calls()
    (di, third) = (copy circle.di, circle.open_call(circle.ann))
    old_screen = di.open()
    old_screen.click(css(".notice:has(.wishes) button"))
    for it in readers[1..] { take_and_hand_back(circle, di, it) }

    match each("nothing", "offers again", "enters afresh", "restart") {
      "offers again" => for it in di.client.send(Server.writing.mine()) {
        di.client.send(Server.writing.offer_again(it.id))
      }
      "enters afresh" => {
        di.withdraw_entry()
        di.enter(offering(["Ghosts"]))
      }
      "restart" => {
        kill()
        start([])
      }
      else => {}
    }

    reason = "Your hand-backs are in the way. With any unfinished stories, they come to two or more in this exchange."
    expect di.open().texts(css(".notice :is(p, button)")) == [reason]
    old_screen.click("Take the call")
    expect old_screen.has_text(css("dialog"), reason)
    expect circle.open_call(circle.ann) == third and circle.case_of(circle.ann).writer == "Bo"

    circle.withdraw_call(third)
    expect mailed_by(() => { _ = circle.call_for(circle.ann) }) == ["cy"]
    expect circle.case_of(circle.ann).shortlist.map(it => (it.name, it.unfinished, it.dropped))
      == [("Cy", 0, 0), ("Di", 0, 2)]
    circle.assign(circle.ann, di, due: march(15))
    expect circle.case_of(circle.ann).writer == "Di"
  })
}

test "a hand-back and an unfinished story come to two, but only in their own exchange" {
  play(() => {
    (circle, readers) = three_calls()
    if each(false, true) {
      other = Circle { ..circle, id: circle.mo.client.send(Server.exchanges.start(spring())) }
      di = Player { ..circle.di, exchange_id: other.id }
      di.enter(offering(["Ghosts"]))
      for it in readers[..2] {
        Player { ..it, exchange_id: other.id }.enter(asking("Ghosts", ["Romance"]))
        other.assign(it, di, due: march(15))
        di.hand_back()
      }
    }

    take_and_hand_back(circle, circle.di, readers[0])
    circle.di.take_call(circle.open_call(readers[1]))
    third = circle.open_call(readers[2])
    expect circle.di.shown_calls().map(it => (it.id, it.obstacles)) == [(third, [:hand_backs])]
    expect circle.di.take_call(third) fails e and e.message.contains("hand-backs")
    circle.di.deliver("The Attic")
    circle.di.take_call(third)
    expect circle.case_of(readers[2]).writer == "Di"
  })
}

test "a member with a hand-back and two unfinished stories is told of both" with test_tabs {
  play(() => {
    circle = gather()
    circle.assign(add_reader(circle, "Eve"), circle.di)
    circle.di.hand_back()
    for name in ["Flo", "Gus"] { circle.assign(add_reader(circle, name), circle.di) }
    _ = circle.call_for(circle.ann)
    expect circle.di.open().texts(css(".notice :is(p, button)")) == [
      "You have two or more unfinished stories in this exchange.",
      "Your hand-backs are in the way. With any unfinished stories, they come to two or more in this exchange.",
    ]
  })
}

test "being replaced or having a story sent back doesn't count as a hand-back" {
  play(() => {
    (circle, readers) = three_calls()
    for it in readers[..2] {
      circle.di.take_call(circle.open_call(it))
      circle.di.deliver("TBD")
    }

    move_clock(march(21) - Clock.now())
    for it in readers[..2] { it.send_back() }
    circle.di.take_call(circle.call_for(readers[2], due: march(25)))

    // Bo has now been replaced three times.
    circle.bo.take_call(circle.call_for(readers[0], due: march(25)))
  })
}

test "someone with one hand-back who takes two calls at once gets one of them" {
  play(() => {
    (circle, readers) = three_calls()
    take_and_hand_back(circle, circle.di, readers[0])
    takings = readers[1..].map(it => Server.volunteers.take_call(circle.open_call(it)))
    simulate(only: [], () => {
      replies = tasks.map_index(2, i => circle.di.client.post_call(takings[i]))
      expect replies.count(it => it.status() == 200) == 1
      expect circle.di.shown_calls().map(it => it.obstacles) == [[:hand_backs]]
    })
  })
}

// ## Through the page

test "a moderator posts a call, withdraws it, and sees the next go unanswered" with test_tabs {
  play(() => {
    circle = bo_is_overdue()
    tab = circle.mo.open("/desk")
    tab.click("Call for volunteers for Ann")
    tab.type("Deadline", "2027-03-21T12:00")
    tab.click("Post the call")
    expect tab.is_visible("Choose a deadline no later than opening day.")
    tab.type("Deadline", "2027-03-15T12:00")
    tab.click("Post the call")
    expect tab.texts(css(".case h3, .case .badge, .case .call"))
      == ["Ann", "Ghosts", "Overdue", "A call for volunteers is open until Mar 15, 2027, 12:00 PM."]
    expect tab.texts(css(".coverage dd")) == ["0 of 1", "0", "1"]
    expect tab.is_disabled("Call for all") and tab.is_visible("Assign Cy to Ann")

    tab.click("Withdraw the call for Ann")
    expect tab.count(css(".case .call")) == 0 and circle.cy.shown_calls().is_empty()
    _ = circle.call_for(circle.ann, due: march(13))
    move_clock(48h)
    tab.reload()
    expect tab.texts(css(".case .badge, .case .call")) == [
      "Ghosts",
      "Overdue",
      "The last call went unanswered, and closed on Mar 13, 2027, 12:00 PM.",
    ]
    expect tab.is_visible("Call for volunteers for Ann") and not tab.is_disabled("Call for all")
  })
}

test "a moderator calls for all, and is stopped once if the list changes meanwhile" with test_tabs {
  play(() => {
    circle = bo_is_overdue()
    (flo, _) = (add_reader(circle, "Flo"), add_reader(circle, "Gus"))
    circle.assign(flo, circle.di, due: march(12))
    tab = circle.mo.open("/desk")
    tab.click("Call for all")
    expect tab.is_visible("Call for volunteers for 1 request")
    tab.type("Deadline", "2027-03-15T12:00")

    circle.di.hand_back()
    wait(5s)
    tab.click("Post the calls")
    expect circle.cy.shown_calls().is_empty()
      and tab.is_visible("Call for volunteers for 2 requests")
    tab.click("Post the calls")
    expect circle.cy.shown_calls().map(it => it.due) == [march(15), march(15)]
    expect tab.count(css(".case .call")) == 2 and tab.is_visible("Call for volunteers for Gus")
  })
}

test "a member finds a call from the first screen, and takes it after confirming" with test_tabs {
  play(() => {
    circle = bo_is_overdue()
    _ = circle.call_for(circle.ann)
    _ = circle.call_for(circle.add("Flo", asking("Romance", ["Romance"])), due: march(13))
    tab = circle.cy.client.open_tab("/")
    expect tab.texts(css(".exchange-card .calls")) == ["2 calls for volunteers"]
    tab.click(css(".exchange-card"))
    expect tab.texts(css(".notice :is(span, blockquote, p, button)")) == [
      "Romance",
      "Due Mar 13, 2027, 12:00 PM",
      "Something with Romance, please.",
      "You haven't ticked this topic. Change your ticks",
      "Ghosts",
      "Due Mar 15, 2027, 12:00 PM",
      "Something with Ghosts, please.",
      "Take this call",
    ]

    expect not ["Ann", "Bo", "Flo"].any(name => tab.screen().contains(name))
    expect circle.bo.open().texts(css(".notice :is(p, button)")) == [
      "You haven't ticked this topic. Change your ticks",
      "You have a story overdue in this exchange.",
    ]

    tab.click("Take this call")
    tab.click("Cancel")
    expect circle.case_of(circle.ann).writer == "Bo"
    tab.click("Take this call")
    tab.click("Take the call")
    expect tab.texts(css(".commission h3")) == ["For Ann"] and tab.count(css(".notice")) == 1
    expect tab.is_visible("It's yours. You'll find it under your assignments.")
    tab.click("Exchanges")
    expect tab.texts(css(".exchange-card .calls")) == ["1 call for volunteers"]
  })
}

test "a member who is confirming while another takes the call is told that it has closed"
    with test_tabs {
  play(() => {
    circle = bo_is_overdue()
    id = circle.call_for(circle.ann)
    tab = circle.cy.open()
    tab.click("Take this call")
    circle.di.take_call(id)
    wait(5s)
    tab.click("Take the call")
    expect tab.screen().contains("That call has closed") and tab.count(css(".notice")) == 0
    expect circle.case_of(circle.ann).writer == "Di"
  })
}

test "a recipient's screens and mail are the same whatever becomes of a call" with test_tabs {
  play(() => {
    (circle, since) = (bo_is_overdue(), checkpoint())
    addresses = ["/", "/exchanges/{circle.id}", "/exchanges/{circle.id}/entry"]
    before = addresses.map(it => circle.ann.client.open_tab(it).screen())
    id = circle.call_for(circle.ann)
    if each(false, true) { circle.cy.take_call(id) }
    wait(20s)
    expect addresses.map(it => circle.ann.client.open_tab(it).screen()) == before
    expect finds_closed(circle.ann, id) and since.outgoing_calls("MAIL ann@").is_empty()
  })
}

test "the entry form warns that wishes may be shown in a call" with test_tabs {
  play(() => {
    circle = gather()
    expect circle.ann.open("/entry")
      .screen()
      .contains("other members will see your topic and this note, without your name")
  })
}
