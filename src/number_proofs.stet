// Why a number always reads back from its spelling, so that no two are spelled alike.
part of number

// A reader who looks up a number as it's written can't be led to another one.
pub proof fn has_its_own_spelling(first: Number, second: Number) {
  claim ("{first}" == "{second}") == (first == second)

  spells_only(first, second)
}

// This is how the saved file keeps its numbers, too.
pub proof fn reads_back(number: Number) {
  require number.section != absent
  claim Number.read("{number}") == number
}

spec fn lower_suffix(suffix: [u8]) -> [u8] {
  claim result.size == suffix.size and every byte in result { 'a' <= byte <= 'z' }

  suffix.map(letter => if 1 <= letter <= 25 { u8(96 + letter) } else { 'z' })
}

spec fn upper_suffix(suffix: [u8]) -> [u8] {
  claim result.size == suffix.size and every byte in result { 'A' <= byte <= 'Z' }

  suffix.map(letter => if 1 <= letter <= 25 { u8(64 + letter) } else { 'Z' })
}

spec fn in_figures(ordinal: Ordinal) -> [u8] {
  claim result.size > 0 and every byte in result { '0' <= byte <= '9' or 'A' <= byte <= 'Z' }

  suffix = upper_suffix(ordinal.suffix)
  if ordinal.whole == 0 { suffix + ['1'] } else { decimal(ordinal.whole) + suffix }
}

spec fn in_letters(ordinal: Ordinal) -> [u8] {
  claim result.size > 0 and 'a' <= result[0] <= 'z'
  claim every byte in result { '0' <= byte <= '9' or 'a' <= byte <= 'z' }

  suffix = lower_suffix(ordinal.suffix)
  if ordinal.whole < 26 { return lower_suffix([u8(ordinal.whole)]) + suffix }
  if ordinal.whole == 26 and suffix.is_empty() {
    ['z']
  } else {
    ['z'] + decimal(ordinal.whole - 26) + suffix
  }
}

spec fn spelling(number: Number) -> [u8] {
  var text = section_piece(number)
  if number.subsection != absent { text = text + ['('] + subsection_piece(number) }
  if number.paragraph != absent { text = text + ['('] + paragraph_piece(number) }
  text
}

spec fn parts_from(number: Number, level: Level) -> Number {
  match level {
    :section => number
    :subsection => Number { ..number, section: absent }
    :paragraph => Number { paragraph: number.paragraph }
  }
}

// The pieces of 4A(2)(b) are what lies between its opening brackets: "4A", "2)" and "b)".
spec fn section_piece(number: Number) -> [u8] {
  if number.section == absent { [] } else { in_figures(number.section) }
}

spec fn subsection_piece(number: Number) -> [u8] { in_figures(number.subsection) + [')'] }

spec fn paragraph_piece(number: Number) -> [u8] { in_letters(number.paragraph) + [')'] }

spec fn pieces_of(number: Number) -> [[u8]] {
  var pieces: [[u8]] = [section_piece(number)]
  if number.subsection != absent { pieces = pieces + [subsection_piece(number)] }
  if number.paragraph != absent { pieces = pieces + [paragraph_piece(number)] }
  pieces
}

// What a reader knows of `number` after its first `count` pieces.
spec fn known_after(number: Number, count: Int) -> Number {
  if count == 0 { return Number {} }
  if count == 1 { return Number { section: number.section } }
  if count == 2 and number.subsection != absent {
    Number { ..number, paragraph: absent }
  } else {
    number
  }
}

proof fn splits_into_pieces(number: Number) {
  claim spelling(number).parts('(') == pieces_of(number)

  parts_one(section_piece(number), '(')
}

proof fn spells_only(first: Number, second: Number) {
  claim if spelling(first) == spelling(second) { first == second }

  splits_into_pieces(first)
  splits_into_pieces(second)
  figures_differ(first.section, second.section)
  figures_differ(first.subsection, second.subsection)
  letters_differ(first.paragraph, second.paragraph)
}

proof fn figures_differ(first: Ordinal, second: Ordinal) {
  claim if first != absent and second != absent and in_figures(first) == in_figures(second) {
    first == second
  }
}

proof fn letters_differ(first: Ordinal, second: Ordinal) {
  claim if first != absent and second != absent and in_letters(first) == in_letters(second) {
    first == second
  }
}
