import server/scenarios { Checkpoint, checkpoint, kill, last_as_reply, set_peer, start, wait }
import ./circle { gather, march }
import ./main { play }

fn last_letter(name: Str, since: Checkpoint) -> Text {
  wait(20s)
  copy last_as_reply(since.outgoing_calls("MAIL {name}@example.com")).body
}

test "writers are mailed about each change, even across a restart, and recipients never are"
    with scenarios {
  play(() => {
    (circle, since) = (gather(), checkpoint())
    circle.assign(circle.ann, circle.bo)
    expect last_letter("bo", since)
      .contains("https://app.example/assignments/{circle.bo.assignment().id}")

    circle.move_deadline(circle.ann, march(9))
    expect last_letter("bo", since).starts_with("Your story's deadline has moved.")

    circle.assign(circle.ann, circle.di)
    kill()
    start([])
    expect last_letter("bo", since).starts_with("Your assignment has gone to another writer.")
    expect last_letter("di", since).starts_with("You have a story to write.")
    expect since.outgoing_calls("MAIL ann@example.com").is_empty()
  })
}

test "a letter waits three days for a relay that's down, and the assignment stands anyway"
    with scenarios {
  set_time_limit(2m)
  play(() => {
    circle = gather()
    (outage, letters) = each((48h, 1), (96h, 0))
    set_peer("smtp", :down)
    circle.assign(circle.ann, circle.bo)
    wait(outage)
    since = checkpoint()
    set_peer("smtp", :ok)
    wait(24h)
    expect since.outgoing_calls("MAIL bo@").size == letters
    expect circle.case_of(circle.ann).writer == "Bo"
  })
}
