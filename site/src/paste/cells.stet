// Splits a pasted line into cells, and reads the number in one.
import csv
import ../figures { Level, level_places }
import ../period_text { read_period }

pub type Cell =
  | missing
  | figure(level: Level, is_rounded: Bool)
  | two_ways_to_read
  | out_of_range
  | not_a_number

// A line from a spreadsheet has tabs, one from a file has commas or semicolons, and one from a PDF
// has only spaces. A comma may also be a decimal mark, as it is in "2019 Q1 103,4".
pub fn split_line(line: Str) -> List<Text> {
  if line.has('\t') { return split_at(line, '\t') }
  if line.has(';') { return split_at(line, ';') }
  by_commas = split_at(line, ',')
  if by_commas.size > 1 and read_period(by_commas[0]) is not none { return by_commas }

  words = line.words().map(word => Text(word))
  if words.size >= 2 and read_period(words[..2].join(" ")) is not none {
    return [words[..2].join(" ")] + words[2..].list()
  }

  if by_commas.size > 1 and read_period(words[0]) is none { by_commas } else { words }
}

// Whether a line begins with a period and a number, whatever separates them or comes after them.
// The number in a title such as "March 2020, 2015 = 100" is a base, and doesn't count.
pub fn starts_with_figure(line: Str) -> Bool {
  var spaced = line.replace(" =", "=")
  for mark in ["\t", ";", ",", "\""] { spaced = spaced.replace(mark, " ") }
  [first, second, ..] = split_line(spaced) else return false
  read_period(first) is not none
    and second.bytes.first()?.is_digit() == true
    and not second.has('=')
}

fn split_at(line: Str, separator: csv.Separator) -> List<Text> {
  rows = csv.rows(line, separator) catch _ { return [line] }
  rows.flatten().map(cell => Text(cell.trim()))
}

pub fn read_cell(text: Str) -> Cell {
  word = text.lower_ascii()
  if word is "" | "." | ".." | "..." | "…" | ":" | "-" | "–" | "—" | "na" | "n/a" | "n.a." {
    return :missing
  }

  number = without_flag(word)
  if could_be_thousands(number) { return :two_ways_to_read }
  (whole, fraction) = (with_decimal_point(number) else return :not_a_number).cut('.')
  read_level(whole, fraction else "")
}

// Reports flag a figure that's provisional, revised or estimated.
pub fn is_flag(text: Str) -> Bool { without_flag(text.lower_ascii()).is_empty() }

fn without_flag(word: Str) -> Str {
  for flag in ["(p)", "(r)", "(e)", "p", "r", "e", "*"] {
    if word.strip_suffix(flag) is some(rest) { return rest.trim() }
  }

  word
}

// "1,234" is about one in Berlin and about a thousand in Boston.
fn could_be_thousands(number: Str) -> Bool {
  (whole, some(rest)) = number.cut(',') else return false
  1 <= whole.size <= 3 and rest.size == 3 and are_digits(whole) and are_digits(rest)
}

// The last mark is the decimal one. Any of the other kind have to separate thousands.
fn with_decimal_point(number: Str) -> Text? {
  is_comma_last = (number.find_last(',') else -1) > (number.find_last('.') else -1)
  (whole, fraction) = number.cut(if is_comma_last { ',' } else { '.' })
  groups = whole.split(if is_comma_last { '.' } else { ',' }).list()
  if groups.size > 1 and groups[1..].any(group => group.size != 3) { return none }
  "{concat_text(groups)}.{fraction else ""}"
}

fn concat_text(parts: [Str]) -> Text { parts.map(part => Text(part)).join("") }

fn read_level(whole: Str, fraction: Str) -> Cell {
  digits = whole.strip_prefix("-") else whole
  if digits.is_empty() or not are_digits(digits) or not are_digits(fraction) {
    return :not_a_number
  }

  if digits != whole { return :out_of_range }

  // One more place is read than is kept, to round by.
  places = fraction.pad_end(level_places + 1, '0')
  tenths = "{whole}{places.first_bytes(level_places + 1)}".to_int() else return :out_of_range
  level = Level.of(tenths / 10 + if tenths % 10 >= 5 { 1 } else { 0 }) else return :out_of_range
  :figure(level, places.bytes[level_places..].any(digit => digit != '0'))
}

fn are_digits(text: Str) -> Bool { text.bytes.all(byte => byte.is_digit()) }
