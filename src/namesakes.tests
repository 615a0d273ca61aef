// The desk can tell people apart, whatever they call themselves.
import test_tabs { css }
import server/scenarios { checkpoint, last_as_reply, wait }
import ./circle { gather, gather_for_ann, march, newcomer, offering, opening_moved }
import ./exchanges
import ./main { play }
import ./writing

with scenarios, test_tabs

test "the desk sees the addresses of two Anns, and their writer sees neither" {
  play(() => {
    since = checkpoint()
    circle = gather_for_ann()
    circle.add("ann2", offering(["Ghosts"])).rename("ann")
    wait(3h)
    tab = circle.mo.open("/desk")
    expect tab.texts(css(".case h3")) == ["Ann (ann@example.com)"]
    expect tab.texts(css(".shortlist strong")) == ["ann (ann2@example.com)", "Cy"]
    expect tab.texts(css(".shortlist .avatar")) == ["a", "C"]
    expect tab.is_visible("Give Bo more time")

    bo = circle.bo.client
    for sent in [
      copy bo.post_call(Server.writing.mine()).body,
      copy bo.post_call(Server.writing.one(circle.bo.assignment().id)).body,
      copy bo.post_call(Server.exchanges.one(circle.id)).body,
      copy last_as_reply(since.outgoing_calls("MAIL bo@example.com")).body,
    ] {
      expect not sent.contains("@")
    }
  })
}

// None of these is a word that the page has otherwise. Those of one family are the same name.
table Name  | typed: Str | family: Int {
  zoe       | "Zoë"      | 1
  loud_zoe  | "ZOË"      | 1
  quill     | "Quill"    | 2
  shy_quill | "quill"    | 2
  xanthe    | "Xanthe"   | 3
  yusuf     | "Yusuf"    | 4
}

// These are Ann, Bo, Cy and Di, and then Eve, who has left and never took part.
const logins: [Str] = ["ann", "bo", "cy", "di", "eve"]

fn label_of(names: [Name], i: Int) -> Text {
  name = names[i]
  is_shared = names.count(it => it.family == name.family) > 1
  if is_shared { "{name.typed} ({logins[i]}@example.com)" } else { name.typed }
}

// The text has each of these labels, and no name or address outside them.
fn names_just(text: Str, labels: [Text]) -> Bool {
  var rest = Text(text)
  for label in labels { rest = rest.replace(label, "") }
  labels.all(it => text.contains(it))
    and not rest.contains("@")
    and not Name.all.any(it => rest.contains(it.typed))
}

test "every part of the desk shows an address beside just the shared names" (names: [Name; 5]) {
  set_time_limit(10m)
  play(() => {
    circle = gather()
    eve = newcomer(circle.id, "Eve")
    for i, it in [copy circle.ann, copy circle.bo, copy circle.cy, copy circle.di, copy eve] {
      it.rename(names[i].typed)
    }

    circle.set_disabled(eve, true)
    (ann, bo, cy, di) =
      (label_of(names, 0), label_of(names, 1), label_of(names, 2), label_of(names, 3))
    everyone: List<Text> = [ann, bo, cy, di]

    tab = circle.mo.open("/desk")
    tab.click("Match them up")
    expect names_just(tab.texts(css("dialog"))[0], [ann, bo, cy])
    tab.click("Cancel")

    circle.assign(circle.ann, circle.di)
    circle.assign(circle.ann, circle.bo, due: march(1))
    wait(3h)
    tab.reload()
    expect names_just(tab.screen(), everyone)
    expect names_just(tab.texts(css(".history"))[0], [di, bo])
    tab.click("Give {bo} more time")
    expect names_just(tab.texts(css("dialog"))[0], [bo, ann])
    tab.click("Cancel")
    tab.click("Assign {cy} to {ann}")
    expect names_just(tab.texts(css("dialog"))[0], everyone)
    tab.type("Deadline", "2027-03-15T12:00")
    tab.click("Assign this writer")
    expect tab.is_visible("{ann} has a writer.") and circle.cy.assignment().stage is :to_write

    tab.click("Requests")
    expect names_just(tab.screen(), [ann, bo, cy])
    tab.click("Writers")
    expect names_just(tab.screen(), everyone)
    sooner = opening_moved(march(9))
    expect circle.mo.client.send(Server.exchanges.update(circle.id, sooner)) fails e
      and names_just(e.message, [ann])

    // A member only ever gets the bare name.
    expect names_just(circle.cy.client.open_tab("/").screen(), [names[0].typed, names[2].typed])
  })
}

test "nobody can pass for another at the desk by putting their address in a name" {
  play(() => {
    circle = gather()
    circle.bo.rename("Cy")
    circle.di.rename("Cy (cy@example.com)")
    expect circle.case_of(circle.ann).shortlist.map(it => it.name).sorted()
      == ["Cy (bo@example.com)", "Cy (cy@example.com)", "Cy (cy@example.com) (di@example.com)"]
  })
}
