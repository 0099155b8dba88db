fn complaint(text: Str) -> Text {
  _ = of(readings.parse(text)) catch Refusal(refusal) { return refusal.message() }
  "none"
}

test "the first reading that's before time zero or past the end is refused" {
  expect complaint("0,1,0.1\n-1e-9,1,0.1\n2,-1,0.1") == "reading 2 is before time zero"
  expect complaint("0,1,0.1\n2,-0.1,0.1\n-1,1,0.1") == "reading 2 is past the reaction's end"
  expect complaint("-1,-1,0.1\n2,1,0.1") == "reading 1 is before time zero"
  expect complaint("-0,1,0.1\n2,-0.099,0.1") == "none"
}
