// Lets a supervisor try real codes against a recall, to see that they've entered what they meant.
import ../notice/notice { Notice }
import ../notice/reasons { Reasons }
import ../rules/readings { Reading }
import ../rules/recalls { Recall }
import ../rules/verdicts { decide }

data Entry { reading: Reading? = none, hint: Text = "" }

fn entry_for(recall: Recall, typed: Str) -> Entry {
  if typed.is_blank() {
    return Entry { hint: "Type ? for a character that can't be read." }
  }

  Entry {
    reading: readings.parse(recall, typed) catch problem { return Entry { hint: problem.reason } },
  }
}

pub view NoticeOnTrial(recall: Recall, edit typed: Text) {
  live entry = entry_for(recall, @typed)
  live example = recall.print(recall.segments.map(segment => segment.values().first))

  <section class="panel trial">
    <label>
      "Try a code"
      <input placeholder={@example} spellcheck="false" autocomplete="off" value={edit @typed}/>
    </label>
    if @entry.reading is some(reading) {
      verdict = decide(recall, reading)
      <output class="tone-{verdict.name}">{verdict.label}</output>
      <Reasons recall={recall} reading={reading}/>
    } else {
      <small class="muted">{@entry.hint}</small>
    }
  </section>
  <Notice recall={recall} reading={@entry.reading}/>
}
