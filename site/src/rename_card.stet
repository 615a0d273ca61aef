// Where a moderator mends a topic's name.
import calls { Seen }
import widgets/dialog { Dialog }
import widgets/toasts
import ../../share/topic { Topic }
import ../../src/exchanges { TopicVersion }
import ./layout { Field }

pub view RenameCard(id: Text, topics: [Topic]) {
  // This stays as it was when they began, so the server can tell if someone else got there first.
  var chosen: TopicVersion? = none

  <section class="card stack setup renaming">
    <h2>"Rename a topic"</h2>
    <p class="muted">"It stays the same topic, so nobody has to enter again."</p>
    <ul class="list">
      for topic in topics {
        <li>
          <p>{topic.name}</p>
          <button
            class="small"
            aria-label="Rename {topic.name}"
            on.click={@chosen = TopicVersion {
              id: topic.id,
              name: topic.name,
              revision: topic.revision,
            }}
          >
            "Rename"
          </button>
        </li>
      }
    </ul>
  </section>
  if @chosen is some(topic) {
    <RenameDialog id={id} topic={topic} on.close={@chosen = none}/>
  }
}

view RenameDialog(id: Text, topic: TopicVersion, on.close) {
  <Dialog aria-label="Rename a topic" on.close={on.close()}>
    <form
      on.submit={
        // allow(unchecked-edit): `topic` is the one that they began with, and no refresh changes it.
        await Server.exchanges.rename_topic(id, Seen.of(topic), form)
        toasts.show("The topic has been renamed.", kind: :success)
        await on.close()
      }
    >
      <h2>"Rename “{topic.name}”"</h2>
      <Field label="New name" name="name" value={topic.name}/>
      <footer>
        <button type="button" on.click={on.close()}>"Cancel"</button>
        <button class="primary">"Rename the topic"</button>
      </footer>
    </form>
  </Dialog>
}
