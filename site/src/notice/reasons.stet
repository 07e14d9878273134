// The reason for a verdict, with all that a gap could be hiding.
import ../rules/ends { End }
import ../rules/explaining { explain, explain_end, possibilities }
import ../rules/readings { Reading }
import ../rules/recalls { Recall }
import ../rules/segments { Code }

pub view Reasons(recall: Recall, reading: Reading, twin: Code? = none, end: End? = none) {
  <p class="reason">
    if end is some(asked) {
      {explain_end(recall, asked)}
    } else {
      {explain(recall, reading, twin: twin)}
    }
  </p>
  if reading.gap is some(gap) {
    <ul class="possibilities" aria-label="What it could be">
      for at, option in possibilities(recall, reading.code, gap) key at {
        <li class="tone-{option.verdict.name}">
          if not option.printed.is_empty() { <code>{option.printed}</code> }
          if option.meaning != option.printed { <span>{option.meaning}</span> }
          <strong>{option.verdict.label}</strong>
        </li>
      }
    </ul>
  }
}
