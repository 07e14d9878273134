// One call: the caller, their label, and the three answers.
import avatar { Avatar }
import icons { Icon }
import widgets/shortcuts { Command }
import ../rules/callers { Caller }
import ../rules/coaching { Call }
import ../rules/recalls { Recall }
import ../rules/verdicts { Verdict }
import ../state/line
import ./label { ProductLabel }

pub const answers: List<Command<Verdict>> = Verdict.all.map(verdict => Command {
  id: verdict,
  label: verdict.label,
  keys: "{Int(verdict) + 1}",
})

pub view CallCard(recall: Recall, call: Call) {
  live caller = Caller.of(recall, call)

  <section
    id="call"
    class="panel"
    class.ringing={line.is_ringing}
    tabindex="-1"
    aria-label="Call {call.number}"
  >
    <div class="caller">
      <Avatar name={@caller.name} class="face"/>
      <div>
        <p class="kicker"><Icon name={icons.phone_call}/>"Call {call.number} · {@caller.name}"</p>
        <blockquote>"“{@caller.opener} It says "<em>{@caller.code_aloud}</em>".”"</blockquote>
      </div>
    </div>
    <ProductLabel recall={recall} reading={call.reading}/>
    <div class="answers" role="group" aria-label="Your answer">
      for command in answers key command.id { <Answer command={command}/> }
    </div>
  </section>
}

view Answer(command: Command<Verdict>) {
  live was_given = line.attempt?.given == command.id
  live was_expected = line.attempt?.expected == command.id

  <button
    class="tone-{command.id.name}"
    class.expected={@was_expected}
    class.mistaken={@was_given and not @was_expected}
    aria-label={command.label}
    aria-keyshortcuts={command.keys}
    disabled={not line.can_answer}
    on.click={line.answer(command.id)}
  >
    if @was_expected {
      <Icon name={icons.check}/>
    } else if @was_given {
      <Icon name={icons.x}/>
    } else {
      <span class="wide-only"><shortcuts.KeyCaps keys={command.keys}/></span>
    }
    {command.label}
  </button>
}
