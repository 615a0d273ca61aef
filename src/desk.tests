import tasks
import server/scenarios { anonymous, wait }
import ./account { signed_in }
import ./circle { asking, gather, march }
import ./main { play }
import ./exchanges

with scenarios

test "when a deadline passes, the recipient is uncovered and the least busy are suggested first" {
  play(() => {
    circle = gather()
    circle.assign(circle.ann, circle.bo, due: march(1))
    circle.assign(circle.bo, circle.cy)
    expect circle.case_of(circle.ann).standing is :writing

    wait(3h)
    case = circle.case_of(circle.ann)
    expect case.standing is :overdue
    expect case.shortlist.map(it => (it.name, it.unfinished)) == [("Di", 0), ("Cy", 1)]

    circle.assign(circle.ann, circle.di)
    rescued = circle.case_of(circle.ann)
    expect rescued.standing is :writing and rescued.writer == "Di"
    expect circle.board().writers.map(it => (it.name, it.unfinished, it.dropped))
      == [("Ann", 0, 0), ("Bo", 0, 1), ("Cy", 1, 0), ("Di", 1, 0)]
  })
}

test "nobody is assigned their own request, or a topic that they didn't tick" {
  play(() => {
    circle = gather()
    expect circle.assign(circle.ann, circle.ann) fails e and e.message.contains("their own story")
    expect circle.assign(circle.bo, circle.di) fails e
      and e.message.contains("hasn't ticked “Heists”")
    expect circle.assign(circle.bo, circle.mo) fails e and e.message.contains("hasn't ticked")
    circle.assign(circle.ann, circle.bo)
    expect circle.assign(circle.ann, circle.bo) fails e
      and e.message.contains("has this request already")
  })
}

test "a deadline is in the future, and no later than opening day until that has come" {
  play(() => {
    circle = gather(opening_day: 1)
    expect circle.assign(circle.ann, circle.bo, due: march(1) - 4h) fails e
      and e.message.contains("still to come")
    expect circle.assign(circle.ann, circle.bo, due: march(1) + 1m) fails e
      and e.message.contains("opening day")
    circle.assign(circle.ann, circle.bo, due: march(1))
    wait(3h)
    circle.assign(circle.ann, circle.di, due: march(9))
  })
}

test "a writer isn't assigned to a request that has changed or gone since the moderator saw it" {
  play(() => {
    circle = gather()
    stale = circle.assigning(circle.ann, circle.cy)
    circle.ann.enter(asking("Heists", ["Ghosts"]))
    expect circle.mo.client.send(stale) fails e and e.code == "changed_elsewhere"
    circle.ann.withdraw()
    expect circle.mo.client.send(stale) fails e and e.message == "That request has been withdrawn."
  })
}

test "a request that has a writer can't be changed or withdrawn, but its member's ticks can" {
  play(() => {
    circle = gather()
    circle.assign(circle.ann, circle.bo)
    expect circle.ann.enter(asking("Heists", ["Ghosts"])) fails e
      and e.message.contains("has a writer")
    expect circle.ann.withdraw() fails e and e.message.contains("has a writer")
    circle.ann.enter(asking("Ghosts", ["Romance"]))
  })
}

test "of two moderators who choose different substitutes at once, exactly one succeeds" {
  play(() => {
    (circle, admin) = (gather(), signed_in("admin"))
    admin.send(Server.exchanges.join_desk(circle.id))
    circle.assign(circle.ann, circle.bo)
    moderators = [copy circle.mo.client, admin]
    choices = [circle.assigning(circle.ann, circle.cy), circle.assigning(circle.ann, circle.di)]
    simulate(only: [], () => {
      replies = tasks.map_index(2, i => moderators[i].post_call(choices[i]))
      expect replies.count(it => it.status() == 200) == 1
      case = circle.case_of(circle.ann)
      expect case.writer == (if replies[0].status() == 200 { "Cy" } else { "Di" })
      expect case.former_writers.map(it => it.name) == ["Bo"]
    })
  })
}

test "the desk is closed to visitors, to members, and to an admin who hasn't joined it" {
  play(() => {
    circle = gather()
    for outsider in [anonymous(), copy circle.ann.client, signed_in("admin")] {
      expect outsider.send(Server.desk.survey(circle.id)) fails e
        and e.kind is :forbidden | :signed_out
      expect outsider.send(Server.desk.suggestions(circle.id, circle.ann.id)) fails e
        and e.kind is :forbidden | :signed_out
      expect outsider.send(circle.assigning(circle.ann, circle.bo)) fails e
        and e.kind is :forbidden | :signed_out
    }
  })
}
