// Where a writer reads a request, and delivers their story.
import drafts
import editing { Draft }
import locale
import widgets/dialog
import widgets/relative_time { RelativeTime }
import widgets/toasts
import ../../share/prose
import ../../src/writing { Brief, ShownAssignment, Manuscript, Stage }
import ./assignment_cards { StageBadge }
import ./layout { Field, Shell }
import ./parts { TopicBadge, Wishes }

view WritingScreen(id: Text) at "/assignments/{id}" in Shell {
  live assignment = await Server.writing.one(id)
  live manuscript = await Server.writing.manuscript(id)

  <title>"Your assignment"</title>
  <nav aria-label="Back">
    <a href="/exchanges/{@assignment.exchange_id}">"← {@assignment.exchange_title}"</a>
  </nav>
  <header>
    <h1>"A story for {@assignment.recipient}"</h1><StageBadge stage={@assignment.stage}/>
  </header>
  <StageAlert id={id} stage={@assignment.stage}/>
  if @assignment.brief is some(brief) {
    if brief.has_recipient_left {
      <p class="alert warning">
        "{@assignment.recipient} has left the circle, and may never read this."
      </p>
    }
    <div class="writing">
      <BriefCard assignment={@assignment} brief={brief}/>
      <ManuscriptForm id={id} saved={@manuscript}/>
    </div>
  } else if @manuscript is some(returned) {
    <article class="story">
      <hgroup><h2>{returned.title}</h2></hgroup>
      <div class="story-text" dir="auto">{returned.body}</div>
    </article>
  }

  // Someone who is replaced while they're typing can still copy their words from here.
  <drafts.UnsavedDrafts/>
}

view StageAlert(id: Text, stage: Stage) {
  match stage {
    :to_write => {}
    :overdue => <p class="alert warning">
      "The deadline has passed. You can still deliver, until a substitute is chosen."
    </p>
    :delivered => <p class="alert success">
      "Your story is delivered. You can still revise it below."
    </p>
    :sent_back => <p class="alert warning">
      "Your story was sent back, so this request is for another writer now. Only you can still read it."
    </p>
    :replaced => <p class="alert">
      "This request has gone to another writer, so you can't deliver to it."
    </p>
    :handed_back => <div class="alert row">
      <p>"You handed this request back, so you won't be suggested for it."</p>
      <button class="end" on.click={await Server.writing.offer_again(id)}>
        "I could write it after all"
      </button>
    </div>
    :offered_again => <p class="alert">
      "The moderators may give you this request again, if it still needs a writer."
    </p>
    :closed => <p class="alert">"You handed this request back, and it's for another writer now."</p>
  }
}

view BriefCard(assignment: ShownAssignment, brief: Brief) {
  <aside class="stack brief">
    <h2>"The request"</h2>
    <p><TopicBadge topic={brief.topic}/></p>
    <Wishes text={brief.wishes}/>
    if assignment.stage is not :delivered {
      <p>"Due {locale.date_time(brief.due)} (" <RelativeTime at={brief.due}/> ")"</p>
    }
    if not brief.guidelines.is_blank() { <p class="muted lines">{brief.guidelines}</p> }
    if assignment.stage is not :delivered { <HandBackButton id={assignment.id}/> }
  </aside>
}

view HandBackButton(id: Text) {
  <button
    on.click={
      detail = "The moderators will look for a substitute. The sooner they know, the better."
      if await dialog.confirm(
        "Hand this request back?",
        detail: detail,
        accept: "Hand it back",
        is_destructive: true,
      ) {
        await Server.writing.hand_back(id)
      }
    }
  >
    "I can't finish this"
  </button>
}

view ManuscriptForm(id: Str, saved: Manuscript?) {
  var draft = Draft.of(saved)
  live words = prose.word_count(@draft.body.text())

  <form
    class="card manuscript"
    edits={edit @draft}
    key={id}
    on.submit={
      await Server.writing.deliver(id, form)
      toasts.show("Your story is saved.", kind: :success)
    }
  >
    <Field label="Title" value={edit @draft.title} required/>
    <div>
      <label>
        "Story"
        <textarea
          dir="auto"
          placeholder="Paste in your finished story"
          value={edit @draft.body}
          required
        ></textarea>
      </label>
    </div>
    <drafts.Autosave name="story"/>
    <div class="row">
      <span class="muted">{@words.with_noun("word", "words")}</span>
      <button class="primary end">
        if saved is none { "Deliver the story" } else { "Save my revisions" }
      </button>
    </div>
  </form>
}
