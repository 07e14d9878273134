// A field for one end of a range of dates.
import browser
import ../rules/drafts { is_unfinished_date, unfinished_date }

// A browser gives an unfinished date as empty text, and sends no input event while it's typed. So
// the field is asked after each key, and as it's left.
pub view DateField(text: Text, label: Str, on.change: Text) {
  var is_half_typed = false
  var times_replaced = 0

  // What was half typed can't be drawn again, so a field that looks empty may still be unfinished.
  // It takes an edit to empty it, and not just a visit.
  fn report(handle: EventHandle, is_edit: Bool) {
    field = browser.event_of(handle)?.target?.as<HTMLInputElement>() else panic("it's an input's")
    @is_half_typed = field.value.is_empty() and field.validity.bad_input
    if @is_half_typed { on.change(unfinished_date) } else if is_edit { on.change(field.value) }
  }

  // If the draft changes under a half-typed date, only a new field would stop showing that.
  task start_over {
    run while @is_half_typed and text != unfinished_date

    @is_half_typed = false
    @times_replaced += 1
  }

  <input
    key={@times_replaced}
    type="date"
    aria-label={label}
    aria-invalid={if is_unfinished_date(text) { "true" }}
    value={if text == unfinished_date { "" } else { text }}
    on.input={report(event.handle, is_edit: true)}
    on.keyup={report(event.handle, is_edit: event.key is "Backspace" | "Delete")}
    on.blur={report(event.handle, is_edit: false)}
  />
}
