// What an agent is told after a call.
import icons { Icon }
import ../notice/reasons { Reasons }
import ../rules/agents { Attempt }
import ../rules/coaching { Call }
import ../rules/recalls { Recall }
import ../rules/verdicts { Verdict }
import ../state/line
import ./twins { TwinCodes }

table headline(expected: Verdict, given: Verdict) -> Str {
  :covered      | :covered      => "Right. That one is recalled."
  :not_covered  | :not_covered  => "Right. That one isn't recalled."
  :ask_for_more | :ask_for_more => "Right. It could go either way."
  :covered      | :not_covered  => "You cleared a recalled product."
  :ask_for_more | :not_covered  => "You guessed, and cleared a recalled product."
  :ask_for_more | :covered      => "That was a guess."
  :not_covered  | :covered      => "That was a false alarm."
  _             | :ask_for_more => "You already had enough to answer."
}

pub view Debrief(recall: Recall, call: Call, attempt: Attempt) {
  <section class="panel debrief tone-{if attempt.is_right() { "right" } else { "wrong" }}">
    <div class="outcome">
      <Icon name={if attempt.is_right() { icons.circle_check } else { icons.circle_x }}/>
      <h2 id="outcome">{headline(attempt.expected, attempt.given)}</h2>
      <button class="primary" autofocus aria-describedby="outcome" on.click={line.take_next_call()}>
        "Next call"<Icon name={icons.arrow_right}/>
      </button>
    </div>
    <Reasons recall={recall} reading={call.reading} twin={call.twin} hinge={call.hinge}/>
    if call.twin is some(twin) {
      <p class="kicker">"This code, and its twin across the edge"</p>
      <TwinCodes recall={recall} code={call.reading.code} twin={twin}/>
    }
  </section>
}
