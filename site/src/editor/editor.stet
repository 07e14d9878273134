// The supervisor's screen, where a recall is described. Agents see nothing of it until it's saved.
import router
import storage
import widgets/dialog
import ../rules/building { build }
import ../rules/drafts { Draft }
import ../rules/recalls { Recall }
import ../state/current
import ../state/team
import ./batch_fields { BatchFields }
import ./code_fields { CodeFields }
import ./toolbar { Toolbar }
import ./trial { NoticeOnTrial }

type Outcome = sound(Recall) | flawed(List<Text>)

// This keeps the supervisor's work through a reload, or a visit to another screen.
live unsaved = storage.slot<Draft?>("unsaved", none, area: :session)
live unsaved_from = storage.slot<Draft?>("unsaved_from", none, area: :session)

// That work goes when the tab is closed, so the browser asks first.
live leaving = router.hold_before_leaving(@unsaved.value is not none, "Leave without saving?")

task allow_other_screens {
  run while @leaving.is_held

  @leaving.go_on()
}

fn outcome_of(draft: Draft) -> Outcome {
  :sound(build(draft) catch problems { return :flawed(problems.messages) })
}

pub view Editor() {
  var draft = @unsaved.value else current.draft
  var begun_from = @unsaved_from.value else current.draft
  live outcome = outcome_of(@draft)
  live is_changed = @draft != current.draft
  live needs_saving = @is_changed or current.is_unreadable

  task keep_work {
    restart on @draft, @is_changed

    if not @is_changed { @begun_from = current.draft }
    @unsaved_from.set(if @is_changed { @begun_from } else { none })
    @unsaved.set(if @is_changed { @draft } else { none })
  }

  // If another tab saves, a form that hasn't been touched follows it, and doesn't offer to undo it.
  task follow_saves {
    restart on current.draft

    if @draft == @begun_from { @draft = current.draft }
  }

  action save() {
    skip if running

    if @outcome is :sound(_) {
      await current.save(copy @draft, copy @begun_from, team.has_progress)
    }
  }

  action discard() {
    skip if running

    question = "Discard your unsaved changes?"
    if await dialog.confirm(question, accept: "Discard them", is_destructive: true) {
      @draft = current.draft
    }
  }

  if current.is_unreadable {
    <p class="alert danger" role="alert">
      "The saved recall couldn't be read, so the form goes back to the sample. Drill and Team are stopped until a recall is saved."
    </p>
  }
  <header>
    <hgroup>
      <h1>"Set up the recall"</h1>
      <p>"Describe the codes and enter the batches. The drill finds the edges by itself."</p>
    </hgroup>
    <Toolbar draft={edit @draft} is_changed={@is_changed}/>
  </header>
  <div class="beside-notice">
    <form on.submit={save()}>
      <section class="panel">
        <h2>"1. The product"</h2>
        <label>"Product" <input value={edit @draft.product}/></label>
        <label>"What's wrong with it" <input value={edit @draft.hazard}/></label>
      </section>
      <section class="panel">
        <h2>"2. How its codes are built"</h2>
        <CodeFields draft={edit @draft}/>
      </section>
      <section class="panel">
        <h2>"3. The batches that are covered"</h2>
        <p class="muted">
          "Leave a line blank if it doesn't matter. Both ends of a range are included."
        </p>
        <BatchFields draft={edit @draft}/>
      </section>
      <div class="row save-bar" class.changed={@needs_saving}>
        <span role="status">{summary(@outcome, @needs_saving)}</span>
        <button type="button" class="ghost end" disabled={not @is_changed} on.click={discard()}>
          "Discard"
        </button>
        <button class="primary" disabled={not @needs_saving or @outcome is :flawed(_)}>
          "Save recall"
        </button>
      </div>
    </form>
    <Preview outcome={@outcome}/>
  </div>
}

fn summary(outcome: Outcome, needs_saving: Bool) -> Text {
  match outcome {
    :flawed(problems) => "{problems.size.with_noun("thing", "things")} to finish"
    :sound(_) if needs_saving => "Not saved yet"
    :sound(_) => "The team is drilling this recall"
  }
}

view Preview(outcome: Outcome) {
  var tried_code = ""

  <div class="notice-pane">
    match outcome {
      :sound(recall) => <NoticeOnTrial recall={recall} typed={edit @tried_code}/>
      :flawed(problems) => <section class="panel problems">
        <h2>"Before the notice can be drawn"</h2>
        <ul>
          for at, problem in problems key at { <li>{problem}</li> }
        </ul>
      </section>
    }
  </div>
}
