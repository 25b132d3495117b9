test "a refusal begins with the name of its mistake" (mistake: Mistake) {
  expect refusal(mistake).starts_with("! {"{mistake}".trim_prefix(":").cut('(').0}: ")
}
