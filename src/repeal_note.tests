test "each note that's written is found again, whatever its numbers" (numbers: List<Number>) {
  cited = numbers.filter_map(each => if each.section == number.absent { none } else { "{each}" })
  note = if cited.is_empty() { plain() } else { listing(cited) }
  before = "[See] section 3"
  expect find("{before}{note} [now]", 0) == (before.size, before.size + note.size)
}
