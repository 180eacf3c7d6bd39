// A pattern as a line of text, for links, for saving and for the pattern book.
//
// "g1r2-b1b2" is plain weave. The warp comes before the dash and the weft after it. Each thread is
// a letter for its yarn and then its frames: the one that it's tied to, or all that rise for it.
import ./pattern { Frame, Pattern, Warp, Weft, Yarn, frame_count, max_repeat, min_repeat }

table letter(yarn: Yarn) -> Char {
  :magic  => 'g'
  :madder => 'r'
  :indigo => 'b'
  :jade   => 'j'
  :ash    => 'w'
}

data Word { yarn: Yarn, frames: List<Frame> = [] }

pub fn write(pattern: Pattern) -> Text {
  var text = ""
  for warp in pattern.warps { text.add("{letter(warp.yarn)}{warp.frame + 1}") }
  text.add("-")
  for weft in pattern.wefts {
    text.push_char(letter(weft.yarn))
    for frame, is_raised in weft.raises {
      if is_raised { text.add("{frame + 1}") }
    }
  }

  text
}

// Returns none unless the text is a pattern that fits the loom.
pub fn parse(text: Str) -> Pattern? {
  claim never panics

  (warp_text, some(weft_text)) = text.cut('-') else return none
  var warps = List<Warp>(), wefts = List<Weft>()
  for word in try words(warp_text) {
    [frame] = word.frames else return none
    warps.push(Warp { frame, yarn: word.yarn })
  }

  for word in try words(weft_text) {
    var raises = [false; frame_count]
    for frame in word.frames { raises[frame] = true }
    wefts.push(Weft { raises, yarn: word.yarn })
  }

  if not (fits(warps.size) and fits(wefts.size)) { return none }
  Pattern { warps, wefts }
}

// Reads a pattern that's written in the source.
pub fn known(text: Str) -> Pattern { parse(text) else panic("{text} isn't a pattern") }

fn fits(size: Size) -> Bool { min_repeat <= size <= max_repeat }

fn words(text: Str) -> List<Word>? {
  var found = List<Word>()
  for char in text.chars {
    if Yarn.all.first_where(yarn => letter(yarn) == char) is some(yarn) {
      found.push(Word { yarn })
    } else {
      if found.is_empty() { return none }
      frame = try Frame.of(Int(try char.to_digit(10)) - 1)
      found[found.size - 1].frames.push(frame)
    }
  }

  found
}
