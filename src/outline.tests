import ./helpers { draft }

// Lists each clause as its id, which is shown as a letter from a, and its number.
fn Outline.listing(self) -> Text {
  @clauses.map(clause => "{Char(u8(97 + clause.id))}={clause.number}").join(" ")
}

test "a draft is numbered by its levels" {
  expect draft("suppuspu").listing() == "a=1 b=1(1) c=1(1)(a) d=1(1)(b) e=1(2) f=2 g=2(a) h=2(1)"
}

test "the text begins with a section" {
  expect draft("u") fails :no_section
  var outline = draft("ss")
  expect outline.move(0, Place { from: 1, level: :subsection }) fails :no_section
  expect outline.listing() == "a=1 b=2"
}

test "an insertion doesn't part a clause from those under it" {
  var outline = draft("sups")
  expect outline.insert(Place { from: 1, level: :section }) == 3
  expect outline.listing() == "a=1 b=1(1) c=1(1)(a) e=2 d=3"
}

test "a split keeps the reading order" {
  var outline = draft("sups")
  outline.split(1)
  expect outline.listing() == "a=1 b=1(1) e=1(2) c=1(2)(a) d=2"
}

test "a removal takes the clauses under it, and its id isn't used again" {
  var outline = draft("ssup")
  outline.remove(1)
  _ = outline.insert(Place { from: 1, level: :section })
  expect outline.listing() == "a=1 e=2"
  expect outline.deleted.map(clause => "{clause.number}") == ["2", "2(1)", "2(1)(a)"]
}

test "a join takes just the one clause, and those under it go to the one above" {
  var outline = draft("sspups")
  outline.join(1)
  expect outline.listing() == "a=1 c=1(a) d=1(1) e=1(1)(a) f=2"
  expect outline.deleted.map(clause => "{clause.number}") == ["2"]
}

test "a join needs a sibling above that has nothing under it" {
  var outline = draft("spuupusu")
  expect outline.join(each(0, 1, 2, 4, 7)) fails :nothing_above
  expect outline.join(each(5, 6)) fails :above_is_parent
  expect outline == draft("spuupusu")
}

test "a clause moves with those under it" {
  var outline = draft("sussp")
  expect outline.move(0, Place { from: 4, level: :section }) == 3
  expect outline.listing() == "c=1 d=2 e=2(a) a=3 b=3(1)"
  expect outline.move(3, Place { from: 0, level: :section }) == 0
  expect outline.listing() == "a=1 b=1(1) c=2 d=3 e=3(a)"
}

test "a clause changes level where it stands" {
  var outline = draft("ssuu")
  _ = outline.move(1, Place { from: 2, level: :subsection })
  expect outline.listing() == "a=1 b=1(1) c=1(1)(a) d=1(1)(b)"
  _ = outline.move(1, Place { from: 2, level: :section })
  expect outline.listing() == "a=1 b=2 c=2(a) d=2(b)"
}

test "nothing goes below a paragraph" {
  var outline = draft("ssup")
  expect outline.move(1, Place { from: 1, level: :subsection }) fails :too_deep
  expect outline.move(2, Place { from: 1, level: :paragraph }) fails :too_deep
}

test "a clause is found by its number" {
  outline = draft("spuppuss")
  for at, clause in outline.clauses { expect outline.find(clause.number) == at }
  expect outline.find(Number.read(each("4", "1(3)", "1A")) else panic("not a number")) is none
}

fn adopted(levels: Str) -> Outline {
  var outline = draft(levels)
  outline.adopt()
  outline
}

test "after adoption, an insertion takes a letter" {
  var outline = adopted("supps")
  _ = outline.insert(Place { from: 1, level: :section })
  _ = outline.insert(Place { from: 3, level: :paragraph })
  _ = outline.insert(Place { from: 1, level: :subsection })
  _ = outline.insert(Place { from: 0, level: :section })
  expect outline.listing() == "i=A1 a=1 h=1(A1) b=1(1) c=1(1)(a) g=1(1)(aa) d=1(1)(b) f=1A e=2"
}

test "after the last adopted clause comes the next whole number" {
  var outline = adopted("su")
  _ = outline.insert(Place { from: 2, level: :subsection })
  _ = outline.insert(Place { from: 3, level: :section })
  expect outline.listing() == "a=1 b=1(1) c=1(2) d=2"
}

test "a repealed clause keeps its number from being used again" {
  var outline = adopted("ssu")
  outline.remove(1)
  _ = outline.insert(Place { from: 1, level: :section })
  _ = outline.insert(Place { from: 4, level: :section })
  expect outline.listing() == "a=1 d=1A b=2 c=2(1) e=3"
  expect outline.clauses.map(clause => clause.is_repealed) == [false, false, true, true, false]
}

test "nothing is added to a repealed clause" {
  var outline = adopted("su")
  outline.remove(0)
  expect outline.insert(Place {
    from: each(1, 2),
    level: each(Level.subsection, :paragraph),
  }) fails :repealed

  expect outline.split(1) fails :repealed
}

test "a change that would renumber adopted clauses is refused" {
  var outline = adopted("sus")
  expect outline.move(2, Place { from: 0, level: :section }) fails :cannot_move
  expect outline.split(0) fails :cannot_split
  outline.split(1)
  expect outline.listing() == "a=1 b=1(1) d=1(2) c=2"
}

test "after adoption, a join leaves the clause repealed under its number" {
  var outline = adopted("sss")
  outline.join(1)
  expect outline.listing() == "a=1 b=2 c=3"
  expect outline.clauses.map(clause => clause.is_repealed) == [false, true, false]
  expect outline.join(1) fails :repealed
  expect outline.join(2) fails :above_repealed
}

test "after adoption, the clauses under either one stop a join, even if they're repealed" {
  var outline = adopted("ssus")
  if each(false, true) { outline.remove(2) }
  before = copy outline
  expect outline.join(1) fails :cannot_join
  expect outline.join(3) fails :above_is_parent
  expect outline == before
}

test "an empty text can't be adopted" { expect adopted("") fails :nothing_to_adopt }
