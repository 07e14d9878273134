// The recall notice, as an agent has it on their desk.
import icons { Icon }
import ../rules/batches { Batch, Clause, Rule }
import ../rules/explaining { Fit, fit }
import ../rules/readings { Reading }
import ../rules/recalls { Recall }
import ../rules/segments { Segment }
import ../rules/spans { Span }

// If there's a `reading`, each line is marked with whether it fits.
pub view Notice(recall: Recall, reading: Reading? = none) {
  <article class="notice" aria-label="Recall notice">
    <header>
      <p class="kicker"><Icon name={icons.triangle_alert}/>"Safety recall"</p>
      <h2>{recall.product}</h2>
      if not recall.hazard.is_empty() { <p>{recall.hazard}</p> }
    </header>
    <ol class="anatomy" aria-label="How a code is built">
      for at, segment in recall.segments key at {
        <li><code>{pattern_of(segment)}</code><span>{segment.name}</span></li>
      }
    </ol>
    for at, batch in recall.batches key at {
      <BatchTerms recall={recall} batch={batch} at={at} reading={reading}/>
    }
    <p class="small-print">
      "A code is covered if it fits every line of a batch. Ranges include both ends."
    </p>
    <AllThatWasMade recall={recall}/>
  </article>
}

// An agent needs this to know what a smudged character could be.
view AllThatWasMade(recall: Recall) {
  <footer>
    <h3>"All that was made, recalled or not"</h3>
    <dl>
      for at, segment in recall.segments key at {
        <div class="term">
          <dt>{segment.name}</dt>
          <dd><Values segment={segment} spans={[segment.values()]}/></dd>
        </div>
      }
    </dl>
  </footer>
}

fn pattern_of(segment: Segment) -> Text {
  match segment.kind {
    :listed(_) => "X".repeat(segment.width())
    :number(digits, _) => "#".repeat(digits)
    :date(style, _) => style.pattern
  }
}

view BatchTerms(recall: Recall, batch: Batch, at: Size, reading: Reading?) {
  <section class="batch">
    <h3>{Clause { batch: at }.name()}</h3>
    <Terms recall={recall} rule={batch.rule} reading={reading}/>
    for exception, rule in batch.exceptions key exception {
      <div class="exception">
        <h4>"{Clause { batch: at, exception }.name()}: but not if"</h4>
        <Terms recall={recall} rule={rule} reading={reading}/>
      </div>
    }
  </section>
}

view Terms(recall: Recall, rule: Rule, reading: Reading?) {
  <dl>
    for limit in rule.limits key limit.segment {
      segment = recall.segments[limit.segment]
      <div class="term">
        <dt>{segment.name}</dt>
        <dd><Values segment={segment} spans={limit.spans}/></dd>
        if reading is some(heard) { <FitMark found={fit(recall, heard, limit)}/> }
      </div>
    }
  </dl>
}

view FitMark(found: Fit) {
  <span class="fit fit-{found.name}">
    match found {
      :within => <Icon name={icons.check}/>
      :outside => <Icon name={icons.x}/>
      :unknown => <Icon name={icons.eye_off}/>
    }
    {found.label}
  </span>
}

// A file may pick a code twice. That's part of its edition, so the repeat is only left out here.
view Values(segment: Segment, spans: [Span]) {
  for span in Set.of(spans).keys() key span.first {
    if segment.kind is :listed(choices) {
      for value in span.first..=span.last {
        <span><code>{choices[value].code}</code>" {choices[value].label}"</span>
      }
    } else {
      <span>{segment.describe(span)}</span>
    }
  }
}
