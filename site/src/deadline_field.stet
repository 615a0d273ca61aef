// The field in which a moderator sets a deadline, and a dialog that asks for just that.
import locale
import widgets/dialog { Dialog }
import ./layout { Field }

// `present` is the deadline that's being moved, if one is.
pub view DeadlineField(opens_at: Moment, present: Moment? = none) {
  var now = Clock.now()

  // This doesn't follow opening day, or it could change unseen just before they accept.
  var suggestion = suggested_deadline(opens_at, @now)
  live start = if present is some(due) and @now < due { due } else { @suggestion }

  if present is some(due) {
    <p>"{if @now < due { "It's" } else { "It was" }} due on {locale.date_time(due)}."</p>
  }
  <div class="hinted">
    <Field label="Deadline" name="due" type="datetime-local" value={@start} required/>
    if @now < opens_at {
      <small>"Opening day is {locale.date_time(opens_at)}."</small>
    }
  </div>
}

pub view DeadlineDialog(
  label: Str,
  title: Str,
  detail: Str = "",
  accept: Str,
  opens_at: Moment,
  present: Moment? = none,
  on.choose: Moment,
  on.close,
) {
  fn choose(due: Moment) { await on.choose(due) }

  <Dialog aria-label={label} on.close={on.close()}>
    // allow(unchecked-edit): its values are only suggestions, and the call checks what was seen.
    <form on.submit={await choose(form)}>
      <h2>{title}</h2>
      if not detail.is_empty() { <p class="muted">{detail}</p> }
      <DeadlineField opens_at={opens_at} present={present}/>
      <footer>
        <button type="button" on.click={on.close()}>"Cancel"</button>
        <button class="primary">{accept}</button>
      </footer>
    </form>
  </Dialog>
}

// This is at the same time of day as the opening. It leaves a third of the days before that for a
// rescue, or allows about a week once it has passed.
fn suggested_deadline(opens_at: Moment, now: Moment) -> Moment {
  days_left = (opens_at - now).ms() / 24h.ms()
  if now < opens_at { opens_at - 24h * (days_left / 3) } else { opens_at + 24h * (7 - days_left) }
}

test "the suggested deadline is one that the server accepts" {
  start = Moment.epoch()
  expect suggested_deadline(start + 240h, start + 10m) == start + 168h
  expect suggested_deadline(start + 50m, start + 10m) == start + 50m
  expect suggested_deadline(start, start + 250h) == start + 240h + 168h
}
