import test_tabs { css }
import server/scenarios { wait }
import ./circle { asking, gather, gather_with_one_match, march }
import ./main { play }

with scenarios

test "a moderator matches everyone at once, and the reserve is kept for rescues" with test_tabs {
  play(() => {
    circle = gather_with_one_match()
    tab = circle.mo.open("/desk")
    tab.click("Match them up")
    expect tab.texts(css(".pairs p"))
      == ["Cy writes for Ann", "Ann writes for Bo", "Bo writes for Cy"]
    expect tab.has_text(css("dialog"), "This covers 3 of 3 requests")
    tab.type("Deadline", "2027-03-12T12:00")
    tab.click("Assign 3 writers")
    expect tab.has_text(css(".empty"), "Everyone is covered.")
    expect circle.ann.assignment().recipient == "Bo"
      and circle.ann.assignment().brief?.due == march(12)
  })
}

test "a proposal is only for the desk, and none of it is saved once it's out of date" {
  play(() => {
    circle = gather()
    proposing = Server.first_round.proposal(circle.id, 7)
    accepting =
      Server.first_round.accept(circle.id, 7, Seen.of(circle.mo.client.send(proposing)), march(10))
    expect circle.ann.client.send(proposing) fails e and e.kind is :forbidden
    expect circle.ann.client.send(accepting) fails e and e.kind is :forbidden

    circle.assign(circle.ann, circle.bo)
    expect circle.mo.client.send(accepting) fails e and e.code == "changed_elsewhere"
    expect circle.board().cases.count(it => it.standing is :writing) == 1

    // Only Bo would write Cy's romance, and Bo is busy now.
    expect circle.mo.client.send(proposing).map(it => it.recipient) == ["Bo"]
  })
}

test "the dialog says how many requests would be left over" with test_tabs {
  play(() => {
    circle = gather()
    circle.assign(circle.ann, circle.bo)
    tab = circle.mo.open("/desk")
    tab.click("Match them up")
    tab.click("Shuffle")
    expect tab.has_text(css("dialog"), "This covers 1 of 2 requests")
    tab.click("Assign 1 writer")
    expect tab.texts(css(".case h3")) == ["Cy"]
  })
}

test "a shuffle that changes the pairs doesn't stop the next press" with test_tabs {
  play(() => {
    circle = gather()
    circle.assign(circle.ann, circle.bo)
    tab = circle.mo.open("/desk")
    tab.click("Match them up")
    first = tab.texts(css(".pairs strong"))
    while tab.texts(css(".pairs strong")) == first { tab.click("Shuffle") }
    shown = tab.texts(css(".pairs strong"))
    tab.click("Assign 1 writer")
    expect circle.case_of(circle.bo).writer == shown[0]
  })
}

test "a shuffle on its way can't be accepted, and someone else's change stops a press once"
    with test_tabs {
  play(() => {
    circle = gather()
    tab = circle.mo.open("/desk")
    tab.click("Match them up")
    tab.set_network(:offline)
    tab.click("Shuffle")
    expect tab.is_disabled(css("dialog .primary")) and tab.count(css(".pairs li")) == 3
    tab.set_network(:ok)
    wait(10s)

    is_renamed = each(false, true)
    if is_renamed { circle.rename_topic("Ghosts", "Spirits") }
    wait(5s)
    tab.click("Assign 3 writers")
    expect tab.is_visible(css("dialog")) == is_renamed
    if is_renamed { tab.click("Assign 3 writers") }
    expect circle.board().cases.all(it => it.standing is :writing)
  })
}

test "shuffling can give a request to any of its willing writers" {
  play(() => {
    circle = gather()
    circle.assign(circle.ann, circle.bo)
    var writers = Set<Text>()
    for shuffle in 0..20 {
      writers.add(circle.mo.client.send(Server.first_round.proposal(circle.id, shuffle))[0].writer)
    }

    expect writers.size == 2 and writers.has("Ann") and writers.has("Cy")
  })
}
