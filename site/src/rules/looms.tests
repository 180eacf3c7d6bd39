import ./notation { known }

test "a replaced pattern is set aside once, on its own course, unless the book has it" {
  (first, second) = ("g1r2-b1b2", "g1j2-b1b2")
  var looms = Looms()
  for code in [first, notation.write(Weave.satin.pattern()), second, first, second] {
    looms.load(:strait, code, [])
  }

  expect looms.set_aside(:strait, []) == [known(first), known(second)]
  expect looms.set_aside(:orchard, []) == [] and looms.pattern(:strait) == known(second)
}

test "a beaten best is listed once, at the end, and keeps its place as more is set aside" {
  (first, best, mended) = ("g1r2-b1b2", "g1j2-b1b2", "g1w2-b1b2")
  beaten: List<Text> = [first, Weave.twill.code, best]
  var looms = Looms()
  for code in [first, mended] { looms.load(:strait, code, []) }
  expect looms.set_aside(:strait, beaten) == [known(first), known(best)]
  looms.load(:strait, best, beaten)
  looms.load(:strait, first, beaten)
  expect looms.set_aside(:strait, beaten) == [known(first), known(best), known(mended)]
}

test "looms that were saved before anything could be set aside are still read" {
  looms = json.decode<Looms>(`{"patterns":{"tour":"g1r2-b1b2"}}`)
  expect looms.pattern(:tour) == known("g1r2-b1b2") and looms.set_aside(:tour, []) == []
}
