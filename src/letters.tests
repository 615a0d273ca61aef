import server/scenarios { Checkpoint, checkpoint, kill, last_as_reply, start, wait }
import ./circle { gather, march }
import ./main { play }

fn last_letter(name: Str, since: Checkpoint) -> Text {
  wait(20s)
  copy last_as_reply(since.outgoing_calls("MAIL {name}@example.com")).body
}

test "writers are mailed about each change, even across a restart, and recipients never are"
    with scenarios {
  play(() => {
    (circle, since) = (gather(), checkpoint())
    circle.assign(circle.ann, circle.bo)
    expect last_letter("bo", since)
      .contains("https://app.example/assignments/{circle.bo.commission().id}")

    circle.move_deadline(circle.ann, march(9))
    expect last_letter("bo", since).starts_with("Your story's deadline has moved.")

    circle.assign(circle.ann, circle.di)
    kill()
    start([])
    expect last_letter("bo", since).starts_with("Your assignment has gone to another writer.")
    expect last_letter("di", since).starts_with("You have a story to write.")
    expect since.outgoing_calls("MAIL ann@example.com").is_empty()
  })
}
