import tasks
import server/scenarios { kill, start, wait }
import ./circle { gather, march, tale }
import ./main { play }

with scenarios

test "a writer delivers and revises a story, and can't be replaced after that" {
  play(() => {
    circle = gather()
    circle.assign(circle.ann, circle.bo)
    (replacing, from_old_screen) =
      (circle.assigning(circle.ann, circle.di), circle.bo.delivering("Stale"))
    circle.bo.deliver("First Draft")
    circle.bo.deliver("Second Draft")
    expect circle.bo.client.send(from_old_screen) fails e and e.code == "changed_elsewhere"
    expect circle.mo.client.send(replacing) fails e and e.message.contains("has been delivered")
    expect circle.bo.manuscript() == tale("Second Draft")
    expect circle.case_of(circle.ann).standing is :delivered
  })
}

test "a late writer can deliver for as long as they haven't been replaced" {
  play(() => {
    circle = gather()
    circle.assign(circle.ann, circle.bo, due: march(1))
    wait(3h)
    expect circle.bo.commission().stage is :overdue
    circle.bo.deliver("Better Late")
    expect circle.bo.commission().stage is :delivered
  })
}

test "a replaced writer's old screen can't deliver, even if they're given the request again" {
  play(() => {
    circle = gather()
    circle.assign(circle.ann, circle.bo)
    from_old_screen = circle.bo.delivering("Too Late")
    for writer in [copy circle.di, copy circle.bo] {
      circle.assign(circle.ann, writer)
      expect circle.bo.client.send(from_old_screen) fails e and e.message.contains("another writer")
      expect circle.case_of(circle.ann).standing is :writing
    }

    expect circle.di.commission().stage is :replaced and circle.di.commission().brief is none
    circle.bo.deliver("Second Chance")
  })
}

test "nobody else can open an assignment, read its story or deliver to it" {
  play(() => {
    circle = gather()
    circle.assign(circle.ann, circle.di)
    circle.assign(circle.ann, circle.bo)
    (id, forged) = (circle.bo.commission().id, circle.bo.delivering("Forged"))
    circle.bo.deliver("Real")
    for other in [copy circle.ann, copy circle.di, copy circle.mo] {
      expect other.client.send(Server.writing.one(id)) fails e and e.kind is :not_found
      expect other.client.send(Server.writing.manuscript(id)) is none
      expect other.client.send(forged) fails e and e.kind is :not_found
    }

    expect circle.di.manuscript() is none
  })
}

test "when a delivery races a replacement, exactly one of them is saved" {
  play(() => {
    circle = gather()
    circle.assign(circle.ann, circle.bo)
    (delivering, replacing) =
      (circle.bo.delivering("Just in Time"), circle.assigning(circle.ann, circle.di))
    simulate(only: [], () => {
      saved = tasks.map_index(2, i => {
        reply = if i == 0 {
          circle.bo.client.post_call(delivering)
        } else {
          circle.mo.client.post_call(replacing)
        }

        reply.status() == 200
      })

      case = circle.case_of(circle.ann)
      expect saved[0] != saved[1] and (case.standing is :delivered) == saved[0]
      expect case.writer == (if saved[0] { "Bo" } else { "Di" })
    })
  })
}

test "a delivery that's sent again after a crash is saved, and lasts through a restart" {
  play(() => {
    circle = gather()
    circle.assign(circle.ann, circle.bo)
    (same_call, delivering) =
      (circle.bo.client.with_header("idempotency-key", "k1"), circle.bo.delivering("Kept"))
    _ = simulate(() => same_call.post_call(delivering))
    _ = same_call.send(delivering)
    kill()
    start([])
    expect circle.bo.manuscript() == tale("Kept")
  })
}
