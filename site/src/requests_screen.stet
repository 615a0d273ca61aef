// Every request in an exchange, with who is writing it.
import fields
import icons { Icon }
import locale
import extra/data_table { DataTable, FilterOption }
import widgets/menus { Menu, MenuItem }
import ../../share/standing { Standing }
import ../../src/board { Case }
import ../../src/desk
import ../../src/exchanges
import ./case_dialogs { CaseDialogs, Question }
import ./desk_parts { StandingBadge, standing_label }
import ./exchange_layout { ExchangeLayout }
import ./parts { TopicBadge }

data Row { id: Text, recipient: Text, topic: Text, writer: Text?, due: Moment?, standing: Standing }

Row is fields.Fields

fn row_of(case: Case) -> Row {
  Case { slot, recipient, topic_name, writer, standing, .. } = case
  Row { id: slot.recipient_id, recipient, topic: topic_name, writer, due: slot.due, standing }
}

view AllRequests(id: Text) at "/exchanges/{id}/requests" in ExchangeLayout {
  live exchange = await Server.exchanges.one(id)
  live survey = await Server.desk.survey(id)
  live standings =
    Standing.all.map(it => FilterOption { value: it.name, label: standing_label(it) })
  live columns = [
    data_table.column("recipient", "Recipient"),
    data_table.column("topic", "Topic", filter: true),
    data_table.column("writer", "Writer"),
    data_table.column("due", "Deadline"),
    data_table.column("standing", "Status", options: @standings),
    data_table.actions_column("Actions"),
  ]
  live table = data_table.table(@survey.cases.map(row_of), row => row.id, @columns)

  <DataTable table={@table} label="Requests" empty="Nobody has asked for a story yet.">
    view cell(row, field) {
      match field {
        "recipient" => <span class="name">{row.recipient}</span>
        "writer" => if row.writer is some(name) { <span class="name">{name}</span> }
        "topic" => <TopicBadge topic={row.topic}/>
        "due" => if row.due is some(due) { {locale.date_time(due)} }
        "standing" => <StandingBadge standing={row.standing}/>
        "actions" => if @survey.cases.first_where(it => it.slot.recipient_id == row.id)
            is some(case) {
          <CaseMenu id={id} opens_at={@exchange.setup.opens_at} case={case}/>
        }
        else => {}
      }
    }
  </DataTable>
}

view CaseMenu(id: Text, opens_at: Moment, case: Case) {
  var asking: Question? = none

  if case.standing is :delivered { return }
  <Menu class="ghost icon small" aria-label="Actions for {case.recipient}">
    view label() { <Icon name={icons.ellipsis}/> }
    <MenuItem on.click={@asking = :writer(none)}>
      if case.writer is none { "Assign a writer" } else { "Replace the writer" }
    </MenuItem>
    if case.writer is not none {
      <MenuItem on.click={@asking = :deadline}>"Move the deadline"</MenuItem>
    }
  </Menu>
  <CaseDialogs id={id} opens_at={opens_at} case={case} asking={edit @asking}/>
}
