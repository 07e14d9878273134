// The recall that the team is drilling, which is saved in the browser.
import storage
import ../rules/building { build }
import ../rules/drafts { Draft }
import ../rules/recalls { Recall }
import ../rules/samples
import ../rules/syllabus { Syllabus }

live saved = storage.slot("recall", samples.kettles())

pub live plan = Syllabus(recall_of(@saved.value))

fn recall_of(sound_draft: Draft) -> Recall {
  build(sound_draft) catch _ { panic("a draft is checked before it's saved or loaded") }
}
