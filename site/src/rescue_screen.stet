// The rescue desk, which lists everyone who will be left without a story as things stand.
import calls
import widgets/toasts
import ../../src/board { Case, Slot }
import ../../src/desk
import ../../src/exchanges
import ./case_card { CaseCard }
import ./deadline_field { DeadlineDialog }
import ./exchange_layout { ExchangeLayout }
import ./match_dialog { MatchDialog }

view RescueDesk(id: Text) at "/exchanges/{id}/desk" in ExchangeLayout {
  live exchange = await Server.exchanges.one(id)
  live survey = await Server.desk.survey(id)
  live opens_at = @exchange.setup.opens_at
  live in_need = @survey.cases.filter(it => it.standing.needs_rescue())
  live unassigned = @survey.cases.filter(it => it.standing is :unassigned)

  if @survey.cases.is_empty() {
    <p class="empty">
      "Nobody has asked for a story yet. Members will find this exchange when they sign in."
    </p>
    return
  }
  <Coverage cases={@survey.cases}/>
  if @in_need.is_empty() and @unassigned.is_empty() {
    <p class="empty">"Everyone is covered. If a deadline passes, that request will appear here."</p>
  }
  if not @in_need.is_empty() {
    <RescueHeading id={id} opens_at={@opens_at} uncalled={@survey.uncalled}/>
    <CaseCards id={id} opens_at={@opens_at} cases={@in_need}/>
  }
  if not @unassigned.is_empty() {
    <FirstRoundHeading id={id} opens_at={@opens_at} waiting={@unassigned.size}/>
    <CaseCards id={id} opens_at={@opens_at} cases={@unassigned}/>
  }
}

view RescueHeading(id: Text, opens_at: Moment, uncalled: List<Slot>) {
  var is_calling = false
  live decision = calls.deciding_on(uncalled)

  <div class="row">
    <h2>"In need of rescue"</h2>
    <button class="end" disabled={uncalled.is_empty()} on.click={@is_calling = true}>
      "Call for all"
    </button>
  </div>
  if @is_calling {
    <DeadlineDialog
      label="Call for all"
      title="Call for volunteers for {uncalled.size.with_noun("request", "requests")}"
      detail="Members will see each topic, its wishes and this deadline, but no names."
      accept="Post the calls"
      opens_at={opens_at}
      on.choose={
        await Server.desk.call_for_all(id, @decision.seen, value)
        toasts.show("The calls have been posted.", kind: :success)
        @is_calling = false
      }
      on.close={@is_calling = false}
    />
  }
}

view FirstRoundHeading(id: Text, opens_at: Moment, waiting: Int) {
  var is_matching = false

  <div class="row">
    <h2>"Waiting for a first writer"</h2>
    <button class="primary end" on.click={@is_matching = true}>"Match them up"</button>
  </div>
  if @is_matching {
    <MatchDialog id={id} opens_at={opens_at} waiting={waiting} on.close={@is_matching = false}/>
  }
}

view CaseCards(id: Text, opens_at: Moment, cases: [Case]) {
  <ul class="cases">
    for case in cases key case.slot.recipient_id {
      <CaseCard id={id} opens_at={opens_at} case={case}/>
    }
  </ul>
}

// The figures, and then a shelf with a book for each request.
view Coverage(cases: [Case]) {
  live delivered = cases.count(it => it.standing is :delivered)
  live writing = cases.count(it => it.standing is :writing)

  <div class="coverage">
    <dl>
      <div class="delivered"><dt>"Delivered"</dt><dd>"{@delivered} of {cases.size}"</dd></div>
      <div class="in-hand"><dt>"Being written"</dt><dd>"{@writing}"</dd></div>
      <div><dt>"Uncovered"</dt><dd>"{cases.size - @delivered - @writing}"</dd></div>
    </dl>
    <div class="shelf" aria-hidden="true">
      for case in cases.reversed() key case.slot.recipient_id {
        <span
          class.delivered={case.standing is :delivered}
          class.in-hand={case.standing is :writing}
          title={case.recipient}
        ></span>
      }
    </div>
  </div>
}
