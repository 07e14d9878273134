// The reason for a verdict, with all that a gap could be hiding.
import ../rules/explaining { explain, explain_hinge, possibilities }
import ../rules/hinges { Hinge }
import ../rules/readings { Reading }
import ../rules/recalls { Recall }
import ../rules/segments { Code }

pub view Reasons(recall: Recall, reading: Reading, twin: Code? = none, hinge: Hinge? = none) {
  <p class="reason">
    if hinge is some(asked) {
      {explain_hinge(recall, asked)}
    } else {
      {explain(recall, reading, twin: twin)}
    }
  </p>
  if reading.gap is some(gap) {
    <ul class="possibilities" aria-label="What it could be">
      for at, option in possibilities(recall, reading.code, gap) key at {
        <li class="tone-{option.verdict.name}">
          if not option.printed.is_empty() { <code>{option.printed}</code> }
          if option.meaning != option.printed { <span>{option.meaning}</span> }
          <strong>{option.verdict.label}</strong>
        </li>
      }
    </ul>
  }
}
