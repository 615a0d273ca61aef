// The field in which a moderator sets a deadline.
import locale
import ./layout { Field }

pub view DeadlineField(opens_at: Moment) {
  var now = Clock.now()

  <div class="hinted">
    <Field
      label="Deadline"
      name="due"
      type="datetime-local"
      value={suggested_deadline(opens_at, @now)}
      required
    />
    if @now < opens_at {
      <small>"Opening day is {locale.date_time(opens_at)}."</small>
    }
  </div>
}

// This is on the hour, and leaves a third of the time before opening day for a rescue.
fn suggested_deadline(opens_at: Moment, now: Moment) -> Moment {
  exact = if opens_at <= now { now + 168h } else { opens_at - (opens_at - now) / 3 }
  on_the_hour = exact - Duration.from_ms(exact.ms().floor_mod(1h.ms()))
  if on_the_hour <= now { opens_at } else { on_the_hour }
}

test "the suggested deadline is one that the server accepts" {
  start = Moment.epoch()
  expect suggested_deadline(start + 90h, start + 10m) == start + 60h
  expect suggested_deadline(start + 50m, start + 10m) == start + 50m
  expect suggested_deadline(start, start + 10m) == start + 168h
}
