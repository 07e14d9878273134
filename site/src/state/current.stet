// The recall that the team is drilling, which is saved in the browser.
import storage
import widgets/dialog
import widgets/toasts
import ../rules/building { build }
import ../rules/drafts { Draft }
import ../rules/samples
import ../rules/sharing
import ../rules/syllabus { Syllabus }

// A crash mustn't put the team back on an older notice, and this area outlasts one.
live saved = storage.slot("recall", samples.kettles(), from_text: read_sound, area: :unsent)

// A slot keeps a value that it couldn't save, and stops hearing other tabs. So saves go through a
// slot of their own, and `saved` only ever has what's stored.
live outgoing = storage.slot("recall", samples.kettles(), from_text: read_sound, area: :unsent)

pub live draft = @saved.value
pub live plan = plan_for(@draft)
pub live is_unreadable = @saved.is_unreadable

fn read_sound(text: Str) -> Draft? {
  found = try sharing.read(text)
  _ = build(found) catch _ { return none }
  found
}

fn plan_for(sound_draft: Draft) -> Syllabus {
  Syllabus(build(sound_draft) catch _ { panic("a draft is checked before it's saved or loaded") })
}

// Asks first if that would undo anyone's progress, or a save since the draft was begun.
pub fn save(sound_draft: Draft, begun_from: Draft, has_progress: Bool) {
  next = plan_for(sound_draft)
  if not next.has_both_verdicts() {
    toasts.show("Every code gets the same verdict, so there's nothing to drill.", kind: :error)
    return
  }

  if has_progress and next.edition != @plan.edition and not await agrees_to_start_over() { return }
  if @draft != begun_from and not await agrees_to_replace() { return }

  @outgoing.set(sound_draft)
  if not @outgoing.has_failed {
    toasts.show("Saved. The drill has {next.checks.size} checks.", kind: :success)
  }
}

fn agrees_to_start_over() -> Bool {
  await dialog.confirm(
    "Have everyone qualify again?",
    detail: "The codes or the batches have changed, so earlier answers no longer count. Holds stay in place.",
    accept: "Save and start over",
  )
}

fn agrees_to_replace() -> Bool {
  await dialog.confirm(
    "Undo the changes from another tab?",
    detail: "The recall was saved there after you began, and yours doesn't have those changes.",
    accept: "Save mine instead",
    is_destructive: true,
  )
}
