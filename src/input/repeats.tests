// Each row is one letter to a reader.
table Letter | usual: Str | other_case: Str | other_width: Str {
  a          | "A"        | "a"             | "ａ"
  one        | "1"        | "1"             | "１"
  zero       | "0"        | "0"             | "０"
  hyphen     | "-"        | "-"             | "－"
  ka         | "カ"       | "カ"            | "ｶ"
  ga         | "ガ"       | "ガ"            | "ｶﾞ"
  long_vowel | "ー"       | "ー"            | "ｰ"
  kanji      | "葛"       | "葛"            | "葛"
}

table Unseen         | typed: Str {
  nothing            | ""
  zero_width_space   | "\u{200b}"
  soft_hyphen        | "\u{ad}"
  byte_order_mark    | "\u{feff}"
  variation_selector | "\u{e0100}"
}

const dashes: List<Char> = [
  '-', '\u{fe63}', '\u{ff0d}',  // The hyphen, and its small and wide forms.
  '\u{2010}', '\u{2011}', '\u{2012}', '\u{2013}', '\u{2014}', '\u{2015}', '\u{2212}',
  '\u{207b}', '\u{208b}', '\u{fe31}', '\u{fe32}', '\u{fe58}',  // Raised, lowered, upright, small.
]

type DashIndex = Int where 0 <= it < dashes.size
type Style = usual | other_case | other_width
data Keystroke { letter: Letter, style: Style, dash: DashIndex, then: Unseen }

fn Keystroke.typed(self) -> Text {
  letter = match @style {
    :usual if @letter == :hyphen => "{dashes[@dash]}"
    :usual => @letter.usual
    :other_case => @letter.other_case
    :other_width => @letter.other_width
  }

  "{letter}{@then.typed}"
}

fn is_repeat(first: Str, second: Str) -> Bool {
  var lines = Map<Text, Int>()
  note_once(edit lines, first, 1)
  note_once(edit lines, second, 2) catch _ { return true }
  false
}

test "a name is a repeat exactly when it reads the same, however it was typed" (
  keystrokes: List<Keystroke>,
  others: List<Letter>,
) {
  typed = keystrokes.map(key => key.typed()).join("")
  letters = keystrokes.map(key => key.letter)
  expect is_repeat(letters.map(letter => letter.usual).join(""), typed)
  expect is_repeat(others.map(letter => letter.usual).join(""), typed) == (others == letters)
}

test "of all characters, just the listed dashes count as a hyphen" {
  hyphenated = as_read("A-1")
  var found = List<Char>()
  for code in 0..=0x10ffff {
    char = Char.of(u32(code)) else continue
    if as_read("A{char}1") == hyphenated { found.push(char) }
  }

  expect found == dashes.sorted()
  expect not is_repeat("A-1", "A1")
}
