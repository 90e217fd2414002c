// How each state leads to the next. src/confirming_page.tests plays them on the real screens.
const nothing: Known<Int> = :nothing
const seen: Known<Int> = :seen(300)
const outdated: Known<Int> = :outdated(300)

test "a screen opens with the first figures that it offers" {
  expect nothing.after_change(none) == nothing and nothing.after_change(300) == seen
}

test "only a stopped press makes new figures known" {
  expect seen.after_change(200) == seen and seen.after_change(none) == seen
  expect seen.after_stop(200) == :seen(200) and seen.after_refusal(200) == :seen(200)
  expect seen.after_stop(none) == seen and seen.after_refusal(none) == seen
}

test "a change that the server has already stopped a press for doesn't stop another" {
  expect seen.after_refusal(300) == outdated and outdated.after_refusal(300) == outdated
  expect outdated.after_change(200) == :seen(200) and outdated.after_change(none) == seen
}
