test "a name that nobody can see can still be read, but a new one is refused in its type's words" {
  expect UserName.of("\u{ad}") is not none
  expect Species.of("\u{200b}") is not none and SampleName.of("\u{200b}") is not none

  expect check_user_name("\u{ad}") fails e and e.message == "Enter a name of up to 100 characters."
  expect check_species("\u{200b}") fails e
    and e.message == "Enter a species of up to 80 characters."
  expect check_sample_name("\u{200b}") fails e
    and e.message == "Name the sample, in up to 80 characters."
}
