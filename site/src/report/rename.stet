// The form in an agent's sheet that corrects their name.
import ../rules/agents { Agent }
import ../rules/names { key_of, max_typed_length }
import ../rules/renaming { Refusal }
import ../state/homes
import ../state/renames

pub const samples_keep_their_names = "A sample agent can't be renamed."

// `on.rename` has the name that the agent now has.
pub view RenameForm(agent: Agent, on.rename: Text, on.cancel) {
  var typed = agent.shown_name()
  var problem = ""

  fn save() {
    name = renames.rename(agent.original_name, @typed) catch e {
      @problem = match e {
        Refusal(refusal) => why_refused(refusal, @typed)
        renames.NotSaved(_) => "The name couldn't be saved. This browser's storage may be full. Make room, and try again."
      }

      return
    }

    on.rename(name)
  }

  <form on.submit={save()}>
    <label>
      "Name"
      <input
        maxlength={max_typed_length}
        autocomplete="off"
        autofocus
        value={edit @typed}
        on.input={@problem = ""}
      />
    </label>
    <button class="primary">"Save name"</button>
    <button type="button" on.click={on.cancel()}>"Cancel"</button>
  </form>
  if not @problem.is_empty() { <p class="alert danger" role="alert">{@problem}</p> }
}

fn why_refused(refusal: Refusal, typed: Str) -> Text {
  match refusal {
    :blank => "A name can't be blank."
    :taken(home) => why_taken(homes.shown_name_at(home), typed)
    :sample_name => "That name is kept for the sample team, whose answers are made up."
    :sample_agent => samples_keep_their_names
  }
}

fn why_taken(owner: Str, typed: Str) -> Text {
  if key_of(owner) == key_of(typed) {
    "That is {owner}'s name. No two agents can share one, on the team or off it."
  } else {
    "That was {owner}'s name. It stays theirs, since their results may still come under it."
  }
}
