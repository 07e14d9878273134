// The recall that the team is drilling, which is saved in the browser.
import storage
import tab
import widgets/dialog
import widgets/toasts
import ../rules/building { build }
import ../rules/drafts { Draft }
import ../rules/samples
import ../rules/sharing
import ../rules/syllabus { Syllabus }

// A crash mustn't put the team back on an older notice, and this area outlasts one.
live saved = storage.slot("recall", samples.kettles(), from_text: read_sound, area: :unsent)

// A slot keeps a value that it couldn't save, and stops hearing other tabs. So saves go through a
// slot of their own, and `saved` only ever has what's stored.
live outgoing = storage.slot("recall", samples.kettles(), from_text: read_or_blank, area: :unsent)

pub live is_unreadable = @saved.is_unreadable

// What the editor begins from, which is the sample if the saved recall can't be read.
pub live draft = if @is_unreadable { samples.kettles() } else { @saved.value }

// There's then nothing to drill or to report on.
pub live plan: Syllabus? = if @is_unreadable { none } else { plan_for(@draft) }

// A tab that the browser has frozen hears nothing.
task catch_up {
  run while tab.visible

  @saved.read_again()
}

fn read_sound(text: Str) -> Draft? {
  found = try sharing.read(text)
  _ = build(found) catch _ { return none }
  found
}

// A slot keeps its value when it meets text that it can't read, and won't save the value it has. So
// for saving, such text is read as a draft that's never saved, and any recall then replaces it.
fn read_or_blank(text: Str) -> Draft? { read_sound(text) else samples.blank() }

fn plan_for(sound_draft: Draft) -> Syllabus {
  Syllabus(build(sound_draft) catch _ { panic("a draft is checked before it's saved or loaded") })
}

// Asks first if that would undo anyone's progress, or a save since the draft was begun. Replacing a
// recall that can't be read undoes neither.
pub fn save(sound_draft: Draft, begun_from: Draft, has_progress: Bool) {
  next = plan_for(sound_draft)
  if not next.has_both_verdicts() {
    toasts.show("Every code gets the same verdict, so there's nothing to drill.", kind: :error)
    return
  }

  is_new_edition = @plan is some(drilled) and drilled.edition != next.edition
  if has_progress and is_new_edition and not await agrees_to_start_over() { return }
  if not @is_unreadable and @draft != begun_from and not await agrees_to_replace() { return }

  @outgoing.set(sound_draft)
  if not @outgoing.has_failed {
    toasts.show("Saved. The drill has {next.checks.size} checks.", kind: :success)
  }
}

fn agrees_to_start_over() -> Bool {
  await dialog.confirm(
    "Have everyone qualify again?",
    detail: "The codes or the batches have changed, so earlier answers no longer count. Holds stay in place.",
    accept: "Save and start over",
  )
}

fn agrees_to_replace() -> Bool {
  await dialog.confirm(
    "Undo the changes from another tab?",
    detail: "The recall was saved there after you began, and yours doesn't have those changes.",
    accept: "Save mine instead",
    is_destructive: true,
  )
}
