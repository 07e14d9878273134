// The first screen, where an agent says who they are.
import avatar { Avatar }
import icons { Icon }
import ../rules/names { max_typed_length, tidy }
import ../rules/syllabus { Syllabus }
import ../state/line
import ../state/seat
import ../state/team
import ./twins { TwinCodes }

pub view Welcome(plan: Syllabus) {
  <section class="panel welcome">
    <p class="kicker">"A drill for recall hotlines"</p>
    <h1>"They look alike. Only one is recalled."</h1>
    if plan.checks.first() is some(check) and check.questions[0].twin is some(twin) {
      <TwinCodes recall={plan.recall} code={check.questions[0].reading.code} twin={twin}/>
    }
    <p class="pitch">
      "Made-up callers will read you codes from the very edges of this notice. Some labels are smudged, and some are torn. "
      "The drill learns what you overlook, and keeps calling about it until you're ready for the phones."
    </p>
    <SignIn/>
    <small class="muted">
      "Running the hotline? "<a href="?screen=recall">"Set up your own recall"</a>"."
    </small>
  </section>
}

fn start_as(name: Str) {
  seat.sign_in(name)
  line.take_next_call()
}

view SignIn() {
  var name = ""

  // An old record may have a name that prints nothing, and nobody can sign in under that.
  live returning =
    team.members.map(agent => agent.shown_name()).filter(known => not known.is_empty())

  <form on.submit={start_as(@name)}>
    <label>
      "Your name" <input maxlength={max_typed_length} autocomplete="off" value={edit @name}/>
    </label>
    <button class="primary" disabled={tidy(@name).is_empty()}>
      <Icon name={icons.headset}/>"Start taking calls"
    </button>
  </form>
  if not @returning.is_empty() {
    <div class="row returning">
      <span class="muted">"Or carry on as"</span>
      for known in @returning {
        <button aria-label="Carry on as {known}" on.click={start_as(known)}>
          <Avatar name={known}/>{known}
        </button>
      }
    </div>
  }
}
