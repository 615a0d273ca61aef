// Saving Settings only adds and removes the topics that the moderator added and removed.
import tasks
import test_tabs { BrowserTab, css }
import server/scenarios { wait }
import ../share/topic { Topic }
import ./circle { Circle, Player, convene, gather, listing_topics, rename_by_form, spring }
import ./main { play }

with scenarios, test_tabs

// There's a fourth topic, Wetserns, which nobody has chosen.
fn gather_with_typo() -> Circle {
  circle = gather()
  circle.list_topics(["Ghosts", "Heists", "Romance", "Wetserns"])
  circle
}

fn add_topic(settings: BrowserTab, name: Str) {
  settings.type("Topics", name)
  settings.press("enter")
}

// The first press may be stopped to point out a change, but there's never a choice to make.
fn save(settings: BrowserTab) {
  settings.click("Save changes")
  if not settings.is_visible("Your changes are saved.") { settings.click("Save changes") }
  expect settings.is_visible("Your changes are saved.") and not settings.is_visible("Keep mine")
}

fn chips(settings: BrowserTab) -> List<Text> { settings.texts(css(".chip > :first-child")) }

test "a moderator adds one topic and renames another before saving, and both are kept" {
  play(() => {
    circle = gather_with_typo()
    mo = circle.mo.open("/settings")
    add_topic(mo, "Mystery")
    rename_by_form(mo, "Wetserns", "Westerns")
    save(mo)
    expect circle.topic_names() == ["Ghosts", "Heists", "Romance", "Westerns", "Mystery"]
  })
}

test "an unsaved addition and removal outlast another moderator's rename" {
  play(() => {
    circle = gather_with_typo()
    mo = circle.mo.open("/settings")
    mo.click("Remove: Wetserns")
    add_topic(mo, "Mystery")
    rename_by_form(circle.seat("Max").open("/settings"), "Ghosts", "Spirits")
    wait(5s)
    save(mo)
    expect circle.topic_names() == ["Spirits", "Heists", "Romance", "Mystery"]
    expect circle.case_of(circle.ann).topic_name == "Spirits"
    expect circle.di.entry().willing == [circle.topic("Spirits").id]
  })
}

test "a topic that's renamed is still removed, or still the one that was moved to the end" {
  play(() => {
    circle = gather_with_typo()
    mo = circle.mo.open("/settings")
    for name in ["Wetserns", "Ghosts"] { mo.click("Remove: {name}") }
    add_topic(mo, "Ghosts")
    circle.rename_topic("Ghosts", "Spirits")
    circle.rename_topic("Wetserns", "Ghosts")
    if each(false, true) { wait(5s) }
    save(mo)
    expect circle.topic_names() == ["Heists", "Romance", "Spirits"]
      and chips(mo) == circle.topic_names()
    expect circle.case_of(circle.ann).topic_name == "Spirits"
  })
}

test "a topic that's retyped keeps its place, and one that someone else adds comes last" {
  play(() => {
    circle = gather_with_typo()
    circle.list_topics(["Ghosts", "Wetserns", "Heists", "Romance"])
    mo = circle.mo.open("/settings")
    mo.click(css(".chip > *", text: "Wetserns"))
    add_topic(mo, "Westerns")
    circle.list_topics(["Poems"] + circle.topic_names())
    save(mo)
    expect circle.topic_names() == ["Ghosts", "Westerns", "Heists", "Romance", "Poems"]
  })
}

test "a refusal is shown by its field, and what hasn't been saved stays" {
  play(() => {
    circle = gather_with_typo()
    mo = circle.mo.open("/settings")
    mo.click("Remove: Ghosts")
    add_topic(mo, "westerns")
    rename_by_form(mo, "Wetserns", "Westerns")
    mo.type("Title", " ")
    refusals = [
      "Enter a title of up to 100 characters.",
      "“westerns” is listed twice.",
      "Someone has chosen “Ghosts”, so it has to stay.",
    ]

    for i, refusal in refusals {
      mo.click("Save changes")
      expect mo.texts(css(".field-error")) == [refusal]
      match i {
        0 => mo.type("Title", "Spring")
        1 => mo.click("Remove: westerns")
        else => add_topic(mo, "Ghosts")
      }
    }

    save(mo)
    expect circle.topic_names() == ["Heists", "Romance", "Westerns", "Ghosts"]
  })
}

test "a 41st topic is refused, until another is removed" {
  play(() => {
    circle = gather()
    mo = circle.mo.open("/settings")
    numbered = List.filled_by(37, i => "T{i + 1}")
    mo.paste("Topics", "{numbered.join(",")},")
    save(mo)
    add_topic(mo, "Extra")
    mo.click("Save changes")
    expect mo.texts(css(".field-error")) == ["List from 1 to 40 topics."]
    expect circle.topic_names() == spring().topics + numbered

    mo.click("Remove: T1")
    mo.click("Save changes")
    expect circle.topic_names() == spring().topics + numbered[1..] + ["Extra"]
  })
}

test "two saves and a rename at once all take effect" {
  play(() => {
    circle = gather_with_typo()
    (mo, max) = (copy circle.mo.client, circle.seat("Max").client)
    adding = listing_topics(mo, circle.id, circle.topic_names() + ["Mystery"])
    removing = listing_topics(max, circle.id, ["Ghosts", "Heists", "Romance"])
    renaming = circle.renaming("Ghosts", "Spirits")
    simulate(only: [], () => {
      replies = tasks.map_index(3, i => match i {
        0 => mo.post_call(adding)
        1 => max.post_call(removing)
        else => max.post_call(renaming)
      })

      expect replies.all(it => it.status() / 100 == 2)
      expect circle.topic_names() == ["Spirits", "Heists", "Romance", "Mystery"]
    })
  })
}

// There are few, so that a name often passes from one topic to another.
type Name = apples | bears | comets | dragons

// Mo adds and removes topics in his form, and Max saves his own changes at once. A number picks one
// of the topics.
type Step =
  | adds(Name)
  | removes(u8)
  | renames(u8, Name)
  | saves
  | max_adds(Name)
  | max_removes(u8)
  | max_renames(u8, Name)

type Steps = List<Step> where it.size <= 12

// What Mo has done since he last saved: the names that he added, and the ids that he removed.
data Unsaved { added: List<Text> = [], removed: List<Text> = [] }

fn Unsaved.kept(self, saved: [Topic]) -> List<Topic> { saved.filter(it => not @removed.has(it.id)) }

fn Unsaved.names(self, saved: [Topic]) -> List<Text> {
  kept = @kept(saved).map(it => Text(it.name))
  (kept + @added.filter(it => not kept.has(it))).sorted()
}

// Adding a topic that he has just removed takes that back.
fn Unsaved.add(edit self, saved: [Topic], name: Text) {
  if @names(saved).has(name) { return }
  if saved.first_where(it => it.name == name) is some(topic) {
    @removed.retain(it => it != topic.id)
  } else {
    @added.push(name)
  }
}

fn Unsaved.remove(edit self, saved: [Topic], name: Text) {
  @added.retain(it => it != name)
  if saved.first_where(it => it.name == name) is some(topic) { @removed.push(topic.id) }
}

fn pick(names: [Text], number: u8) -> Text { names[Int(number) % names.size] }

// Nobody has entered, and nobody removes the topic Poems, so every save is a fair one.
fn play_steps(steps: [Step]) {
  play(() => {
    circle = convene(spring())
    circle.list_topics(["Poems", "apples", "bears"])
    (mo, max) = (circle.mo.open("/settings"), Circle { ..circle, mo: circle.seat("Max") })
    var unsaved = Unsaved {}
    for step in steps + [:saves] {
      saved = circle.topics()
      (others, shown) = (
        circle.topic_names().filter(it => it != "Poems"),
        unsaved.names(saved).filter(it => it != "Poems"),
      )
      match step {
        :adds(it) => {
          add_topic(mo, it.name)
          unsaved.add(saved, it.name)
        }
        :removes(i) if not shown.is_empty() => {
          mo.click("Remove: {pick(shown, i)}")
          unsaved.remove(saved, pick(shown, i))
        }
        :renames(i, it) if not (others.is_empty() or others.has(it.name)) =>
          rename_by_form(mo, pick(others, i), it.name)
        :max_renames(i, it) if not (others.is_empty() or others.has(it.name)) =>
          max.rename_topic(pick(others, i), it.name)
        :max_adds(it) if not others.has(it.name) =>
          max.list_topics(circle.topic_names() + [it.name])
        :max_removes(i) if not others.is_empty() =>
          max.list_topics(circle.topic_names().filter(it => it != pick(others, i)))
        :saves => {
          save(mo)
          expect circle.topic_names().sorted() == unsaved.names(saved)
          expect unsaved.kept(saved).all(it => circle.topics().has(it))
          unsaved = Unsaved {}
        }
        else => {}
      }

      wait(20s)
      expect chips(mo).sorted() == unsaved.names(circle.topics())
    }
  })
}

test "whoever changes the topics meanwhile, a save adds and removes just what was asked" (
  steps: Steps,
) {
  set_time_limit(5m)
  play_steps(steps)
}
