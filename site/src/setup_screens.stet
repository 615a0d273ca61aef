// Where a moderator starts an exchange, and changes one.
import editing { Draft }
import router
import widgets/combobox { MultiSelect, Option }
import widgets/toasts
import ../../share/texts { Note, Title }
import ../../src/exchanges { Setup }
import ./exchange_layout { ExchangeLayout }
import ./layout { Field, Shell }
import ./rename_card { RenameCard }

view NewExchange() at "/new" in Shell {
  var draft = Draft<Setup>.blank()

  <title>"Start an exchange"</title>
  <hgroup>
    <h1>"Start an exchange"</h1>
    <p>"You'll see who writes for whom, so you can write in this one but can't ask for a story."</p>
  </hgroup>
  <form
    class="card setup"
    edits={edit @draft}
    key={1}
    on.submit={
      id = await Server.exchanges.start(form)
      router.push("/exchanges/{id}/desk")
    }
  >
    <SetupFields
      title={edit @draft.title}
      opens_at={edit @draft.opens_at}
      guidelines={edit @draft.guidelines}
    >
      <div form-part={edit @draft.topics}>
        <TopicsField names={@draft.topics.value() else []} on.change={@draft.topics.set(value)}/>
      </div>
    </SetupFields>
    <footer><button class="primary">"Start the exchange"</button></footer>
  </form>
}

view Settings(id: Text) at "/exchanges/{id}/settings" in ExchangeLayout {
  live exchange = await Server.exchanges.one(id)
  live saved = exchanges.Settings {
    title: @exchange.setup.title,
    guidelines: @exchange.setup.guidelines,
    opens_at: @exchange.setup.opens_at,
  }

  var draft = Draft.of(@saved)
  live changes = @draft.topics.value() else panic("it's only ever set whole")

  <form
    class="card setup"
    edits={edit @draft}
    key={id}
    on.submit={
      await Server.exchanges.update(id, form)
      toasts.show("Your changes are saved.", kind: :success)
    }
  >
    <SetupFields
      title={edit @draft.title}
      opens_at={edit @draft.opens_at}
      guidelines={edit @draft.guidelines}
    >
      <div form-part={edit @draft.topics}>
        <TopicsField
          names={@changes.names(@exchange.topics)}
          on.change={@draft.topics.set(@changes.edited(@exchange.topics, value))}
        />
      </div>
    </SetupFields>
    <footer><button class="primary">"Save changes"</button></footer>
  </form>
  <RenameCard id={id} topics={@exchange.topics}/>
}

// The field for the topics goes between the tags.
view SetupFields(
  edit title: Draft<Title>,
  edit opens_at: Draft<Moment>,
  edit guidelines: Draft<Note>,
  children: view(),
) {
  <Field label="Title" value={edit @title} required/>
  <div class="hinted">
    <Field label="Opening day" type="datetime-local" value={edit @opens_at} required/>
    <small>"Stories are unsealed at this time, in your time zone."</small>
  </div>
  <div class="hinted">
    <label for="topics">"Topics"</label>
    children()
    <small>"Press Enter after each. Members ask for one, and tick those that they'd write."</small>
  </div>
  <div>
    <label>
      "Guidelines"
      <textarea
        rows="4"
        placeholder="Length, tone, anything to avoid…"
        value={edit @guidelines}
      ></textarea>
    </label>
  </div>
}

view TopicsField(names: [Text], on.change: List<Text>) {
  <MultiSelect
    id="topics"
    allows_custom={true}
    options={[]}
    no_options=""
    chosen={names.map(name => Option { value: name, label: name })}
    on.change={on.change(value.map(option => option.value))}
  />
}
