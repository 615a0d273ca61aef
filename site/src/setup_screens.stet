// Where a moderator starts an exchange, and changes one.
import editing { Draft }
import router
import widgets/combobox { MultiSelect, Option }
import widgets/toasts
import ../../src/exchanges { Setup }
import ./exchange_layout { ExchangeLayout }
import ./layout { Field, Shell }
import ./rename_card { RenameCard }

view NewExchange() at "/new" in Shell {
  var draft = Draft<Setup>.blank()

  <title>"Start an exchange"</title>
  <hgroup>
    <h1>"Start an exchange"</h1>
    <p>"You'll see who writes for whom, so you can write in this one but can't ask for a story."</p>
  </hgroup>
  <form
    class="card setup"
    edits={edit @draft}
    key={1}
    on.submit={
      id = await Server.exchanges.start(form)
      router.push("/exchanges/{id}/desk")
    }
  >
    <SetupFields setup={edit @draft}/>
    <footer><button class="primary">"Start the exchange"</button></footer>
  </form>
}

view Settings(id: Text) at "/exchanges/{id}/settings" in ExchangeLayout {
  live exchange = await Server.exchanges.one(id)
  var draft = Draft.of(@exchange.setup)

  <form
    class="card setup"
    edits={edit @draft}
    key={id}
    on.submit={
      await Server.exchanges.update(id, form)
      toasts.show("Your changes are saved.", kind: :success)
    }
  >
    <SetupFields setup={edit @draft}/>
    <footer><button class="primary">"Save changes"</button></footer>
  </form>
  <RenameCard id={id} topics={@exchange.topics}/>
}

view SetupFields(edit setup: Draft<Setup>) {
  live topics = (@setup.topics.value() else []).map(topic => Option { value: topic, label: topic })

  <Field label="Title" value={edit @setup.title} required/>
  <div class="hinted">
    <Field label="Opening day" type="datetime-local" value={edit @setup.opens_at} required/>
    <small>"Stories are unsealed at this time, in your time zone."</small>
  </div>
  <div class="hinted">
    <label for="topics">"Topics"</label>
    <div form-part={edit @setup.topics}>
      <MultiSelect
        id="topics"
        allows_custom={true}
        options={[]}
        no_options=""
        chosen={@topics}
        on.change={@setup.topics.set(value.map(option => option.value))}
      />
    </div>
    <small>"Press Enter after each. Members ask for one, and tick those that they'd write."</small>
  </div>
  <div>
    <label>
      "Guidelines"
      <textarea
        rows="4"
        placeholder="Length, tone, anything to avoid…"
        value={edit @setup.guidelines}
      ></textarea>
    </label>
  </div>
}
