import ./samples

test "a new segment doesn't inherit the limits of one that was removed" {
  var draft = samples.kettles()
  removed = each(2, 4)
  draft.remove_segment(removed)
  draft.add_segment(:number)
  expect draft.segments[3].id == removed and draft.fits_the_form()
  expect draft.rules().map(rule => rule.limits) == samples.kettles()
    .rules()
    .map(rule => rule.limits.filter(limit => limit.segment_id != removed))
}
