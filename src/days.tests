test "a span is read and written as dates" {
  text = `{"from":"2028-02-28","through":"2028-03-01"}`
  span = json.decode<Span>(text)
  expect span.size() == 3 and json.encode(span) == text
  expect "{last_date}" == "9999-12-31"
}

test "a span has real dates, in order" {
  expect json.try_decode<Span>(`{"from":"2027-02-29","through":"2027-03-01"}`) is none
  expect json.try_decode<Span>(`{"from":"2027-03-02","through":"2027-03-01"}`) is none
}

type NearDay = Int where -6 <= it <= 6

fn spans_between(ends: [(NearDay, NearDay)]) -> List<Span> {
  ends.map(((a, b)) => Span { from: Day(min(a, b)), through: Day(max(a, b)) })
}

test "a lost day is found, however the spans overlap or are ordered" (
  old_ends: List<(NearDay, NearDay)>,
  new_ends: List<(NearDay, NearDay)>,
) {
  (olds, news) = (spans_between(old_ends), spans_between(new_ends))
  var is_lost = false
  for at in reverse -7..=7 {
    day = Day(at)
    if olds.any(span => span.has(day)) and not news.any(span => span.has(day)) { is_lost = true }
    expect loses_a_day(olds, news, day) == is_lost
  }
}

test "the last date there is can be kept or lost" {
  forever_on = [Span { from: 0, through: last_date }]
  expect not loses_a_day(forever_on, forever_on, 0)
  expect loses_a_day(forever_on, [Span { from: 0, through: last_date - 1 }], 0)
}
