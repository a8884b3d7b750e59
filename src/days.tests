test "a span is read and written as dates" {
  text = `{"from":"2028-02-28","through":"2028-03-01"}`
  span = json.decode<Span>(text)
  expect span.size() == 3 and json.encode(span) == text
  expect "{last_date}" == "9999-12-31"
}

test "a span has real dates, in order" {
  expect json.try_decode<Span>(`{"from":"2027-02-29","through":"2027-03-01"}`) is none
  expect json.try_decode<Span>(`{"from":"2027-03-02","through":"2027-03-01"}`) is none
}
