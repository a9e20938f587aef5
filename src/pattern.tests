test "a pattern reads back as it was written" {
  text = each("x", "x..x..x.", "x..|...|.xx|..x", "xxxxxxxxxxxxxxxx")
  expect parse(text)?.notation() == text
}

test "a pattern needs a stroke, and up to four equal bars of up to sixteen steps" {
  text = each("", "|", "....", "x.|x", "x.|", "x-", "é", "x|x|x|x|x", "xxxxxxxxxxxxxxxxx")
  expect parse(text) is none
}

test "any row of strokes, rests and bar lines is read or refused" (marks: List<u8>) {
  text = marks.map(mark => ["x", ".", "|"][mark % 3]).join("")
  if parse(text) is some(pattern) { expect pattern.notation() == text }
}

test "a pattern repeats after the fewest steps that it sounds the same in" {
  (text, steps) = each(
    ("xxxx", 1),
    ("x...x...", 4),
    ("x..x..x.", 8),
    ("x.x.|x.x.", 2),
    ("x..x|..x.|.x..", 3),
    ("x.|xx", 4),
  )
  expect parse(text)?.repeat() == steps
}
