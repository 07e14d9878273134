// Two nearly identical codes, one above the other, with their differences marked.
import ../rules/readings { Reading }
import ../rules/recalls { Recall }
import ../rules/segments { Code }
import ../rules/verdicts { decide }

pub view TwinCodes(recall: Recall, code: Code, twin: Code) {
  <ul class="twins" aria-label="Nearly identical codes">
    <Twin recall={recall} code={code} other={twin}/>
    <Twin recall={recall} code={twin} other={code}/>
  </ul>
}

view Twin(recall: Recall, code: Code, other: Code) {
  live verdict = decide(recall, Reading { code })
  live other_text = recall.print(other)

  <li class="tone-{@verdict.name}">
    <code>
      for at, byte in recall.print(code).bytes key at {
        if byte == @other_text[at] { "{Char(byte)}" } else { <mark>"{Char(byte)}"</mark> }
      }
    </code>
    <strong>{@verdict.label}</strong>
  </li>
}
