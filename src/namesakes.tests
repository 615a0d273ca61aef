// The desk can tell people apart, whatever they call themselves.
import test_tabs { css }
import server/scenarios { checkpoint, last_as_reply, wait }
import ./circle { gather_for_ann, offering }
import ./exchanges
import ./main { play }
import ./writing

with scenarios, test_tabs

test "the desk sees the addresses of two Anns, and their writer sees neither" {
  play(() => {
    since = checkpoint()
    circle = gather_for_ann()
    circle.add("ann2", offering(["Ghosts"])).rename("ann")
    wait(3h)
    tab = circle.mo.client.open_tab("/exchanges/{circle.id}/desk")
    expect tab.texts(css(".case h3")) == ["Ann (ann@example.com)"]
    expect tab.texts(css(".shortlist strong")) == ["ann (ann2@example.com)", "Cy"]
    expect tab.is_visible("Give Bo more time")

    bo = circle.bo.client
    for sent in [
      copy bo.post_call(Server.writing.mine()).body,
      copy bo.post_call(Server.writing.one(circle.bo.commission().id)).body,
      copy bo.post_call(Server.exchanges.one(circle.id)).body,
      copy last_as_reply(since.outgoing_calls("MAIL bo@example.com")).body,
    ] {
      expect not sent.contains("@")
    }
  })
}
