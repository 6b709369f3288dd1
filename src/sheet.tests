test "text wraps at spaces, and inside a word only if it has to" {
  expect wrap("one two three", 7) == ["one two", "three"]
  expect wrap("a abcdefghi b", 4) == ["a", "abcd", "efgh", "i b"]
  expect wrap("屋根の南面", 4) == ["屋根", "の南", "面"]
}

test "a sheet has the review mark, and names can't add markup to it" {
  svg = Sheet("A & B", "<script>").svg(2, 3).xml()
  expect svg.contains("FOR INSTALLER REVIEW") and svg.contains("Sheet 2 of 3")
  expect svg.contains("A &amp; B") and not svg.contains("<script>")
}
