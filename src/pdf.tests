fn sample() -> Text {
  var page = Page()
  page.outline([vec2(1.0, 2.0), vec2(3.0, -4.5), vec2(0.0, 1e-9)], :dashed)
  page.write(vec2(10.0, 20.0), :body, `a (b\`)
  document(vec2(215.9, 279.4), [page, Page()])
}

expect sample().contains("/MediaBox [0 0 612.000 792.000]")
expect sample().contains("/Count 2 /Kids [5 0 R 7 0 R]")
expect sample().contains("1.000 2.000 m\n3.000 -4.500 l\n0.000 0.000 l\n1.000 2.000 l\nS\n")
expect sample().contains(`10.000 20.000 Tm (a \(b\\) Tj`)

test "the index gives where each object starts" {
  file = sample()
  lines = file.lines()
  start = lines[lines.size - 2].to_int() else panic("the file ends with the index's place")
  index = file[start..].lines()
  expect index[..2] == ["xref", "0 9"]
  for number in 1..9 {
    entry = index[number + 2]
    expect entry.size == 19
    expect entry[..10].to_int() is some(at) and file[at..].starts_with("{number} 0 obj\n")
  }
}

test "each drawing is as long as it says" {
  for piece in sample().split_text("/Length ").list()[1..] {
    (digits, some(rest)) = piece.cut_text(" >>\nstream\n") else panic("a stream follows")
    expect digits.to_int() is some(length) and rest[length..].starts_with("\nendstream")
  }
}

test "the fixed-width font is only in a file that uses it, where its pages can find it" {
  var page = Page()
  page.write(vec2(10.0, 10.0), :body, "words")
  expect not document(vec2(100.0, 100.0), [page, Page()]).contains("Courier")

  page.write(vec2(10.0, 20.0), :fixed_width, "numbers")
  file = document(vec2(100.0, 100.0), [page, Page()])
  expect file.contains("/Fixed 9 0 R")
  expect file.contains("\n9 0 obj\n<< /Type /Font /Subtype /Type1 /BaseFont /Courier ")
}
