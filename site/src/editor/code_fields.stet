// The fields that describe how a code is built.
import icons { Icon }
import extra/sortable { Sortable }
import widgets/dialog
import ../rules/dates { DateStyle }
import ../rules/drafts { Draft, SegmentDraft, SegmentKind, Separator }

pub view CodeFields(edit draft: Draft) {
  action remove(segment: SegmentDraft) {
    skip if running

    has_limits = @draft.has_limit_on(segment.id)
    is_untouched = segment == SegmentDraft { id: segment.id, kind: segment.kind } and not has_limits
    if not is_untouched and not await agrees_to_remove(segment, has_limits) { return }
    @draft.remove_segment(segment.id)
  }

  for at, segment in @draft.segments key segment.id {
    <SegmentFields
      segment={edit @draft.segments[at]}
      label="Segment {at + 1}"
      on.remove={remove(segment)}
    />
  }
  <div class="row">
    for kind in SegmentKind.all {
      <button type="button" on.click={@draft.add_segment(kind)}>
        <Icon name={icons.plus}/>"Add a {kind.name}"
      </button>
    }
  </div>
  if @draft.segments.size > 1 { <Arrangement draft={edit @draft}/> }
}

fn agrees_to_remove(segment: SegmentDraft, has_limits: Bool) -> Bool {
  await dialog.confirm(
    "Remove {segment.title()}?",
    detail: if has_limits {
      "The batches' limits on it go too, which changes what's covered."
    } else {
      "No batch has a limit on it."
    },
    accept: "Remove",
    is_destructive: true,
  )
}

view SegmentFields(edit segment: SegmentDraft, label: Str, on.remove) {
  <div class="segment">
    <label>
      "{label} ({@segment.kind.name})" <input placeholder="Its name" value={edit @segment.name}/>
    </label>
    <div class="values">
      match @segment.kind {
        :list => <label>
          "Codes, one to a line, each with its meaning"
          <textarea
            aria-label="{label}: codes"
            placeholder="LD Leeds"
            spellcheck="false"
            value={edit @segment.choices}
          ></textarea>
        </label>
        :number => <NumberFields segment={edit @segment} label={label}/>
        :date => <DateFields segment={edit @segment} label={label}/>
      }
    </div>
    <button type="button" class="ghost icon" aria-label="Remove {label}" on.click={on.remove()}>
      <Icon name={icons.trash_2}/>
    </button>
  </div>
}

view NumberFields(edit segment: SegmentDraft, label: Str) {
  <label>
    "Lowest, as printed"
    <input
      aria-label="{label}: lowest"
      inputmode="numeric"
      placeholder="001"
      value={edit @segment.from}
    />
  </label>
  <label>
    "Highest"
    <input
      aria-label="{label}: highest"
      inputmode="numeric"
      placeholder="999"
      value={edit @segment.to}
    />
  </label>
}

view DateFields(edit segment: SegmentDraft, label: Str) {
  <label>
    "First day made"
    <input aria-label="{label}: first day made" type="date" value={edit @segment.from}/>
  </label>
  <label>
    "Last day made"
    <input aria-label="{label}: last day made" type="date" value={edit @segment.to}/>
  </label>
  <label class="whole-row">
    "Printed as"
    <select aria-label="{label}: printed as" value={edit @segment.style}>
      for style in DateStyle.all {
        <option value={style.name}>"{style.pattern} ({style.hint})"</option>
      }
    </select>
  </label>
}

view Arrangement(edit draft: Draft) {
  <div class="arrangement">
    <div>
      <p>"Drag the segments into their printed order"</p>
      <Sortable
        items={@draft.segments}
        id={segment => segment.id}
        name={segment => segment.title()}
        label="Order of the segments"
        flow={:across}
        on.move={value.apply(edit @draft.segments, segment => segment.id)}
      >
        view row(segment) { {segment.title()} }
      </Sortable>
    </div>
    <label>
      "Between them"
      <select value={edit @draft.separator}>
        for separator in Separator.all {
          <option value={separator.name}>{separator.label}</option>
        }
      </select>
    </label>
  </div>
}
