test "a pattern reads back as it was written" (pattern: Pattern) {
  expect parse(write(pattern)) == pattern
}

test "frames count from 1, and a weft may raise none" {
  pattern = known("g1r6-b26w")
  expect pattern.warps == [Warp { frame: 0, yarn: :magic }, Warp { frame: 5, yarn: :madder }]
  expect pattern.wefts[0]
    == Weft { raises: [false, true, false, false, false, true], yarn: :indigo }
  expect pattern.wefts[1] == Weft { raises: [false; 6], yarn: :ash }
}

test "text that doesn't fit the loom is refused" {
  for text in ["", "g1r2", "g1-b1b2", "g1r2-b1", "g1r7-b1b2", "g0r2-b1b2", "g12r2-b1b2"] {
    expect parse(text) is none
  }

  for text in ["gr2-b1b2", "1g1r2-b1b2", "g1x2-b1b2", "g1r2-b1b2-", "g1r2-b1bé"] {
    expect parse(text) is none
  }

  expect parse("{"g1".repeat(12)}-b1b2") is not none
  expect parse("{"g1".repeat(13)}-b1b2") is none
}
