// What became of each file of results that was added.
import locale
import ../rules/results { Gain }
import ../state/handover { Receipt }

pub view Receipts() {
  <div role="status">
    if not handover.receipts.is_empty() {
      <div class="panel receipts">
        <div class="row">
          <h2 class="kicker">"Files of results"</h2>
          <button class="small end" on.click={handover.dismiss()}>"Dismiss"</button>
        </div>
        <ul>
          for at, receipt in handover.receipts key at { <FileReceipt receipt={receipt}/> }
        </ul>
      </div>
    }
  </div>
}

view FileReceipt(receipt: Receipt) {
  <li>
    <span class="file muted">{receipt.file_name}</span>
    match receipt.outcome {
      :added(addition) => match handover.save_state(receipt, addition) {
        :saving => <span class="outcome">"Saving…"</span>
        :saved => <span class="outcome">
          {summary(addition.gains)}
          if addition.has_nameless { " Results with no name were left out." }
        </span>
        :not_saved => <span class="outcome trouble">
          "{whose(addition.gains)}: these results couldn't be saved. This browser's storage may be full. Make room, and add the file again before you rely on the report."
        </span>
      }
      :not_results => <span class="outcome trouble">
        "Refused: it isn't a file of results, or it can't be read in full."
      </span>
      :blank_rename => <span class="outcome trouble">
        "Refused: it renames an agent to a blank name."
      </span>
      :nothing_to_add_to => <span class="outcome trouble">
        "Not added, since the recall or the records here couldn't be read."
      </span>
    }
  </li>
}

fn whose(gains: [Gain]) -> Text {
  if gains.is_empty() { "Nobody" } else { locale.list(gains.map(gain => gain.name)) }
}

fn summary(gains: [Gain]) -> Text {
  new_answers = gains.sum(gain => gain.new_answers)
  news = if new_answers > 0 {
    new_answers.with_noun("new answer", "new answers")
  } else if gains.any(gain => gain.is_change) {
    "no new answers, but a hold or a place on the team"
  } else if gains.any(gain => not gain.replaced_names.is_empty()) {
    "no new answers"
  } else {
    "nothing was new"
  }

  var text = "{whose(gains)}: {news}."
  for gain in gains {
    for replaced in gain.replaced_names { text += " {replaced} is now called {gain.name}." }
    if gain.is_all_on_other_notices {
      text += " {gain.name}'s answers were all on another notice, and count only toward that."
    }
  }

  text
}
