// Lines that state a base, such as "2015 = 100". A paste may only have figures on one.
import ../period_text { read_period }
import ./findings { Findings }
import ./line { Line }

// The line's spacing is evened out in `words`, so that a repeat can be recognized.
pub data StatedBase { line: Size, words: Text }

pub fn StatedBase.of(line: Line) -> StatedBase? {
  if not states_base(line.text) { return none }
  StatedBase { line: line.number, words: line.text.words().list().join(" ") }
}

// Whether a line names a year, and has 100 or 1000 next to an equals sign, as "Index, 2019=100"
// does.
pub fn states_base(line: Str) -> Bool {
  if not line.has('=') { return false }
  words = words_of(line)
  words.any(word => read_period(word) is not none) and any at in 1..words.size {
    (words[at - 1], words[at]) is ("=", "100" | "1000") | ("100" | "1000", "=")
  }
}

// The runs of digits, of letters and of equals signs, without whatever is between them.
fn words_of(line: Str) -> List<Text> {
  line.lower_ascii().bytes
    .chunks_by(byte => (byte.is_digit(), byte is 'a'..='z', byte == '='))
    .filter(run => run[0] is '0'..='9' | 'a'..='z' | '=')
    .map(run => run.utf8_lossy())
}

// Figures on two bases would be read as one run, with a jump in prices where the base changes.
pub fn refuse_second_bases(bases: [StatedBase], edit found: Findings) {
  first = found.entries.first_where(entry => entry.has_figure())?.line else return
  last = found.entries.last_where(entry => entry.has_figure())?.line else return
  headings = Set.of(bases.filter(base => base.line < first).map(base => base.words))
  for base in bases {
    if first < base.line < last and not headings.has(base.words) {
      found.refuse(
        base.line,
        "This line states a base, and there are figures above and below it. Paste each base separately.",
      )
    }
  }
}
