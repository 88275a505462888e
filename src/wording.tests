test "each way of dividing words has its own marks" {
  (mark, ends_name, ends_name_in_direction) = each(
    (" ", true, true),
    ("-", true, true),
    ("–", false, true),
    ("—", false, true),
    ("…", false, false),
    ("\u{97}", false, false),
  )

  text = "Beef{mark}diced"
  expect can_end_name(text, "Beef".size) == ends_name
  expect can_end_name(with_plain_dashes(text), "Beef".size) == ends_name_in_direction
  expect bare_words(text) == ["beef", "diced"]
}
