// The fields that say which batches are covered.
import icons { Icon }
import text_search
import widgets/combobox { MultiSelect, Option }
import widgets/dialog
import ../rules/batches { Clause }
import ../rules/building { split_choices }
import ../rules/drafts {
  BatchDraft, Draft, LimitDraft, RuleDraft, SegmentDraft, is_unfinished_date,
}
import ./date_field { DateField }

pub view BatchFields(edit draft: Draft) {
  // Removing a batch moves the later ones up, so they all start over and drop any half-typed
  // search.
  for at in 0..@draft.batches.size {
    <OneBatch
      key={@draft.batches.size}
      batch={edit @draft.batches[at]}
      at={at}
      segments={@draft.segments}
      on.remove={_ = @draft.batches.remove(at)}
    />
  }
  <div>
    <button type="button" on.click={@draft.batches.push(BatchDraft {})}>
      <Icon name={icons.plus}/>"Add a batch"
    </button>
  </div>
}

view OneBatch(edit batch: BatchDraft, at: Size, segments: [SegmentDraft], on.remove) {
  live name = Clause { batch: at }.name()

  <div class="batch-fields">
    <RuleFields
      rule={edit @batch.rule}
      name={@name}
      segments={segments}
      exceptions={@batch.exceptions}
      on.remove={on.remove()}
    />
    for exception in 0..@batch.exceptions.size {
      <div class="exception-fields" key={@batch.exceptions.size}>
        <RuleFields
          rule={edit @batch.exceptions[exception]}
          name={Clause { batch: at, exception }.name()}
          segments={segments}
          on.remove={_ = @batch.exceptions.remove(exception)}
        />
      </div>
    }
    <button type="button" class="ghost small add" on.click={@batch.exceptions.push(RuleDraft {})}>
      <Icon name={icons.plus}/>"Add an exception to {@name}"
    </button>
  </div>
}

view RuleFields(
  edit rule: RuleDraft,
  name: Str,
  segments: [SegmentDraft],
  exceptions: [RuleDraft] = [],
  on.remove,
) {
  // Without the question, a double click would also remove the batch that moves up into this place.
  action remove() {
    skip if running

    is_blank = @rule.limits.is_empty() and exceptions.all(exception => exception.limits.is_empty())
    if is_blank or await dialog.confirm("Remove {name}?", accept: "Remove", is_destructive: true) {
      await on.remove()
    }
  }

  <div class="row">
    <h3>{name}</h3>
    <button type="button" class="ghost icon end" aria-label="Remove {name}" on.click={remove()}>
      <Icon name={icons.trash_2}/>
    </button>
  </div>
  for segment in segments {
    (limit, label) = (@rule.limit_on(segment.id), "{name}: {segment.title()}")
    <div class="limit">
      <span class="muted">{segment.title()}</span>
      if segment.kind == :list {
        <Picker segment={segment} limit={limit} label={label} on.change={@rule.set_limit(value)}/>
      } else {
        <Range
          is_date={segment.kind == :date}
          limit={limit}
          label={label}
          on.change={@rule.set_limit(value)}
        />
      }
    </div>
  }
}

view Picker(segment: SegmentDraft, limit: LimitDraft, label: Str, on.change: LimitDraft) {
  var search = ""
  live picked = Set.of(limit.picked).keys()  // A file may have a code twice.
  live options = Map.of(
    split_choices(segment.choices),
    choice => (
      choice.code,
      Option { value: choice.code, label: "{choice.code} {choice.label}".trim() },
    ),
  )

  live matching = @options.values().filter(option => text_search.contains(option.label, @search))

  // Enter takes the first of these, so a code that's typed in full goes before any name that has
  // its letters.
  live offered = match @options.get(@search.trim().upper_ascii()) {
    some(typed) => [if @picked.has(typed.value) { as_repeat(typed) } else { copy typed }]
      + @matching.filter(option => option != typed)
    none => @matching
  }

  fn choose(chosen: [Option]) {
    codes = Set.of(chosen.map(code_of))
    on.change(LimitDraft { ..limit, picked: codes.keys() })
  }

  // Text that's left in the field looks like a limit, so it becomes one, which `build` then checks.
  <MultiSelect
    aria-label={label}
    allows_custom={true}
    placeholder={if limit.picked.is_empty() { "Any" } else { "" }}
    chosen={@picked.map(code => @options.get(code) else Option { value: code, label: code })}
    options={@offered}
    on.search={@search = value}
    on.change={choose(value)}
  />
}

// MultiSelect leaves out an option whose value is chosen already, and Enter would then take the
// next. So a repeat is offered under a value of its own, with a space that `code_of` takes off.
fn as_repeat(option: Option) -> Option {
  Option { value: "{option.value} ", label: "{option.label} (already chosen)" }
}

// The option may be a listed one, one from `as_repeat`, or text as it was typed.
fn code_of(option: Option) -> Text { option.value.trim().upper_ascii() }

view Range(is_date: Bool, limit: LimitDraft, label: Str, on.change: LimitDraft) {
  <div class="range">
    <RangeField
      is_date={is_date}
      text={limit.from}
      label="{label} from"
      on.change={on.change(LimitDraft { ..limit, from: value })}
    />
    "to"
    <RangeField
      is_date={is_date}
      text={limit.to}
      label="{label} to"
      on.change={on.change(LimitDraft { ..limit, to: value })}
    />
  </div>
  if is_date and (is_unfinished_date(limit.from) or is_unfinished_date(limit.to)) {
    <div class="row unfinished">
      <span class="danger">"These dates need finishing."</span>
      <button
        type="button"
        class="small"
        aria-label="Empty both dates of {label}"
        on.click={on.change(LimitDraft { ..limit, from: "", to: "" })}
      >
        "Empty both dates"
      </button>
    </div>
  }
}

view RangeField(is_date: Bool, text: Text, label: Str, on.change: Text) {
  if is_date {
    <DateField text={text} label={label} on.change={on.change(value)}/>
  } else {
    <input
      inputmode="numeric"
      placeholder="Any"
      aria-label={label}
      value={text}
      on.input={on.change(value)}
    />
  }
}
