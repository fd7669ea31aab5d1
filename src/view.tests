import system { FakeDisk }
import ./clerk { Clerk, clerk_bringing_in, clerk_with }
import ./helpers { bylaws }
import ./key_codes { ctrl_s, ctrl_x, down, escape, left, page_down, page_up, up }
import ./sample { draft_citing }
import ./wording

with Fs, Disk, FileInfo, FileControl = FakeDisk.new()

test "clauses are typed at each level" {
  var clerk = clerk_with([])
  expect clerk.press("").contains("Press s to write the first section.")
  expect clerk.press("u").contains("has to begin with a section")
  screen = clerk.press("sMeetings\ruMeet\rpin May\rsSee section 1(1)(a).\r")
  expect clerk.text() == "1. Meetings (1) Meet (a) in May 2. See section 1(1)(a)."
  expect screen.contains("Refers to  1(1)(a)") and not screen.contains("has to begin")
  expect clerk.press(up).contains("Cited by   2")
}

test "a new clause is typed by the numbers on the screen" {
  var clerk = clerk_with(["s One", "s See section 1."])
  expect clerk.press("i").contains("3.   See section 2.")
  clerk.press("Despite section 3.\r")
  expect clerk.text() == "1. Despite section 3. 2. One 3. See section 2."
}

test "Esc drops what was typed, and a blank clause is refused" {
  var clerk = clerk_with(["s One", "s Two"])
  expect clerk.press("s \r").contains("needs some words")
  clerk.press("New{escape}")
  clerk.press("\r more{escape}")
  expect clerk.text() == "1. One 2. Two" and clerk.app.lines.size == 2
}

test "pressing Ctrl-S out of habit loses no words" {
  var clerk = clerk_with([])
  clerk.press("sFirst{ctrl_s} and second\r")
  expect clerk.text() == "1. First and second"
}

test "words go into the clause after any control key that doesn't end the typing" {
  letter = each("abdefghijklnopqrstuvwxy".bytes)
  var clerk = clerk_with([])
  clerk.press("sFirst{Char(letter - 'a' + 1)}More\r")
  expect clerk.text().contains("More")
}

test "the list can be scrolled while typing" {
  var clerk = clerk_with(["s One", "s Two"])
  clerk.press("\r and{down}")
  expect clerk.app.selected == 1
  clerk.press(" more\r")
  expect clerk.text() == "1. One and more 2. Two"
}

fn numbered_words(count: Size) -> Text { List.filled_by(count, at => "word{at + 1}").join(" ") }

// Presses the key until the word with the number `last` shows, and counts the words that were seen.
// Each press has to show new ones, and keep the selection.
fn Clerk.page_to(edit self, key: Str, last: Int) -> Size {
  selected = @app.selected
  var seen = Set<Int>(), screen = @press("")
  loop {
    seen_before = seen.size
    seen.extend(
      screen.replace("┃", " ").words().filter_map(word => (try word.strip_prefix("word")).to_int())
    )
    expect @app.selected == selected and seen.size > seen_before
    if seen.has(last) { return seen.size }
    screen = @press(key)
  }
}

test "Page Down and Page Up go through a tall clause, and Down leaves it at any point" {
  var clerk = clerk_with(["s One", "s {numbered_words(600)}", "s Three"])
  clerk.press(down)
  expect clerk.page_to(page_down, 600) == 600
  expect clerk.page_to(page_up, 1) == 600
  expect clerk.press("{page_down.repeat(each(0..=4))}{down}").contains("› 3.   Three")
  expect clerk.press(up).contains("› 2.   word1 ")
}

test "a tall clause can be paged whatever else is on the screen, except a dialog" {
  var clerk = clerk_with(["s {numbered_words(600)}", "s Two"])
  clerk.press(each("{down}\r{up}", "m", "Aym"))
  expect clerk.page_to(page_down, 600) == 600
  expect clerk.page_to(page_up, 1) == 600
  expect clerk.press("{escape}{up}d{page_down}n").contains("› 1.   word1 ")
}

test "a tall clause can be paged when it's the only one" {
  var clerk = clerk_with(["s {numbered_words(600)}"])
  expect clerk.page_to(page_down, 600) == 600
  expect clerk.press(page_down).contains("word600")
  expect clerk.page_to(page_up, 1) == 600
}

test "a tall clause is shown from its start, however it comes to be selected" {
  tall = "s {numbered_words(600)}"
  var clerk = clerk_with([tall, tall, "s Three"])
  click = "\x1b[<0;20;5M\x1b[<0;20;5m"
  clerk.press(page_down)
  for keys in each(
    ["dy"].list(),
    [down, down, "dy"].list(),
    [down, down, page_up].list(),
    [down, down, click].list(),
  ) {
    clerk.press(keys)
  }

  expect clerk.page_to(page_down, 600) == 600
}

type WordCount = Int where 1 <= it <= 400
type Columns = Int where 40 <= it <= 120
type Rows = Int where 20 <= it <= 40

test "every word of any clause can be read on any screen, and then the paging moves on" (
  count: WordCount,
  columns: Columns,
  rows: Rows,
  level: Level,
  has_hint: Bool,
) {
  var words = numbered_words(count)
  if has_hint { words.insert("word1".size, " clause (1) of that clause") }
  var clerk = clerk_with(["s A", "u B", "{key_for(level)} {words}", "s C"])
  clerk.session.resize((columns, rows))
  clerk.press(down.repeat(2))
  expect clerk.page_to(page_down, count) == count
  expect clerk.page_to(page_up, 1) == count
  clerk.press(page_up)
  expect clerk.app.selected < 2

  clerk.press(down.repeat(2 - clerk.app.selected))
  expect clerk.page_to(page_down, count) == count
  clerk.press(page_down)
  expect clerk.app.selected == 3
}

// The words that are highlighted as references, if this is typed in section 1.
fn highlighted(typed: Str) -> List<Text> {
  highlights(typed, bylaws(["s One"]).outline, 0).map(range => "{typed[range.start..range.end]}")
}

test "pasted words are highlighted as they'll be followed" {
  expect highlighted("See section\u{a0}1.") == ["section\u{a0}1"]
  expect highlighted("See section 1\nof the Fire Act.").is_empty()
}

const scraps = ["section", "Sections", "1", "9", "(2)", "and", "to", "of", "Act", "é", ",", "–"]
const gaps = [" ", " ", "", "  ", "\n", "\u{a0}", " \t", "\u{2003}"]

test "whatever the spacing, the highlights are just the references that will be stored" (
  choices: List<(u8, u8)>,
) {
  typed = choices
      .map(((gap, scrap)) => "{gaps[gap % gaps.size]}{scraps[scrap % scraps.size]}")
      .join("")
    + " section\n1"
  text = bylaws(["s {typed}"])
  stored =
    text.wording(0).pieces.filter_map(piece => if piece is :citation(cited) { cited } else { none })
  expect highlighted(typed).size == stored.size
  for at, words in highlighted(typed) {
    expect words == words.trim()
    if stored[at].kept_wording is some(kept) { expect wording.tidied(words) == kept }
  }
}

test "a reference to nothing is flagged" {
  screen = clerk_with([]).press("sSee section 9.\r")
  expect screen.contains("See section [9 not found].") and screen.contains("1 clause flagged")
  expect screen.contains("To mend a flag")
}

test "a clause is picked up and put down elsewhere" {
  var clerk = clerk_with(["s One", "u Under", "s See section 1(1)."])
  expect clerk.press("m{down}{down}").contains("Moving section 1")
  clerk.press("\r")
  expect clerk.text() == "1. See section 2(1). 2. One (1) Under"
  clerk.press("m{up}i")
  expect clerk.text() == "1. One (1) Under 2. See section 1(1)."
}

test "a move can change a clause's level" {
  var clerk = clerk_with(["s See section 2.", "s Two"])
  expect clerk.press("mu").contains("has to begin with a section")
  clerk.press("{escape}{down}mu")
  expect clerk.text() == "1. See section 1(1). (1) Two"
}

test "a clause is split at the cursor" {
  var clerk = clerk_with(["s One. Two.", "s See sections 1 and 2."])
  expect clerk.press("\r{left.repeat(4)}{ctrl_x}").contains("stay with the first half")
  expect clerk.text() == "1. One. 2. Two. 3. See sections 1 and 3."
}

test "a deletion asks first, and n goes to what it has flagged" {
  var clerk = clerk_with(["s See section 2(1).", "s Two", "u See section 2.", "s Three"])
  expect clerk.press("{down}d").contains("References will be flagged in 1.")
  clerk.press("n")
  expect clerk.app.lines.size == 4
  clerk.press("dyn")
  expect clerk.text() == "1. See section [2(1) deleted]. 2. Three" and clerk.app.selected == 0
  expect clerk.press("dydy").contains("write the first section")
}

test "a deletion says how many clauses go with it, and where references will be flagged" {
  var sample = draft_citing("See sections 1 to 2 and subsection 2(1).")
  notice = sample.press_on("Notice", "d")
  expect notice.contains("This includes the 4 clauses under it.")
  expect notice.contains("References will be flagged in 3(2).")

  sample.clerk.press("n")
  cats = sample.press_on("Cats.", "d")
  expect cats.contains("No other clause refers to it.") and not cats.contains("under it")
}

test "n goes round the flagged clauses" {
  var clerk = clerk_bringing_in("1. See section 8. / 2. B / 3. See section 9. / 4. D")
  for section in [3, 1, 3] { expect clerk.press("n").contains("› {section}.") }
}

test "a move or a split that's refused says why, and leaves the clerk where they were" {
  var sample = draft_citing("See section 2.")
  before = sample.clerk.text()
  sample.press_on("Meetings", "m")
  moving = sample.press_on("Name", "u")
  expect moving.contains("The clauses under it would have to go below a paragraph.")
  expect moving.contains("Moving section 3")

  sample.clerk.press(escape)
  editing = sample.press_on_citing("\r{left.repeat(" 2.".size)}{ctrl_x}")
  expect editing.contains("The cursor is inside a reference.")
  expect editing.contains("Editing subsection 3(2)") and sample.clerk.text() == before
}

fn clerk_with_ranges() -> Clerk {
  clerk_with(["s One", "s Two", "s See sections 1 to 2.", "s And clauses 1 to 3."])
}

test "each range is asked about, and the insertion waits for the answers" {
  var clerk = clerk_with_ranges()
  before = clerk.text()
  screen = clerk.press("sNew\r")
  expect screen.contains("Include section 2 in this range?")
    and screen.contains("cited in section 4")
  expect screen.contains("if yes  sections 1 to 3") and screen.contains("if no   sections 1 and 3")
  expect clerk.press("\ry").contains("cited in section 5")
  expect clerk.text() == before
  clerk.press("n")
  expect clerk.text() == "1. One 2. New 3. Two 4. See sections 1 to 3. 5. And clauses 1 and 3 to 4."
}

test "a question says how many more ranges follow it" {
  var sample = draft_citing("See sections 1 to 2 and clauses 1 to 4.")
  expect sample.press_on("Name", "sNew\r").contains("1 more range after this.")
  last = sample.clerk.press("n")
  expect last.contains("in this range?") and not last.contains("after this")
  sample.clerk.press("y")
  expect sample.seen().0 == "See sections 1 and 3 and clauses 1 to 5."
}

test "Esc at a question goes back to the words, and forgets the answers" {
  var clerk = clerk_with_ranges()
  clerk.press("sNew\ry{escape}er\rnn")
  expect clerk.text()
    == "1. One 2. Newer 3. Two 4. See sections 1 and 3. 5. And clauses 1 and 3 to 4."
}

test "a split or a move inside a cited range asks whether the range includes the clause" {
  var clerk = clerk_with_ranges()
  before = clerk.text()
  expect clerk.press("\r{left}{ctrl_x}").contains("Include section 2 in this range?")
  clerk.press(escape.repeat(2))
  expect clerk.press("{down.repeat(3)}m{up.repeat(3)}\r")
    .contains("Include section 2 in this range?")
  clerk.press(escape)
  expect clerk.text() == before and clerk.app.mode is :browsing
}

test "adoption asks first, and warns of flags" {
  var clerk = clerk_with(["s See section 9."])
  expect clerk.press("A").contains("1 clause has a flagged reference.")
  expect clerk.press("n").contains("Draft")
  expect clerk.press("Ay").contains("Adopted: the numbers are frozen")
}

test "after adoption, an insertion is 1A and a removal leaves a marker" {
  var clerk = clerk_with(["s One", "s Two", "s See sections 1 to 2."])
  expect clerk.press("AysNew\r").contains("Include section 1A in this range?")
  expect clerk.press("y{down}d").contains("Repeal section 2?")
  clerk.press("y")
  expect clerk.text() == "1. One 1A. New 2. [Repealed] 3. See sections 1 to 2 [2 repealed]."
  expect clerk.press(each("\r", "d", "u")).contains("has been repealed")
  expect clerk.press("m").contains("Adopted numbers can't change.")
}

test "an insertion that's called off uses up no number" {
  var clerk = clerk_with(["s One", "s Two"])
  clerk.press("AysNo{escape}sYes\r")
  expect clerk.text() == "1. One 1A. Yes 2. Two"
}

test "undo brings back a deleted clause with its references, and redo takes it again" {
  var clerk = clerk_with(["s One", "s See section 1."])
  clerk.press("dyziNew\r")
  expect clerk.text() == "1. New 2. One 3. See section 2."
  clerk.press("Z{down}dyzzZZ")
  expect clerk.text() == "1. New 2. See section [2 deleted]."
}

test "undo stops at adoption, and at each number that was given since" {
  var clerk = clerk_with(["s One", "s Two"])
  expect clerk.press("Ayz").contains("can't be undone")
  clerk.press("sNew\rdyz")
  expect clerk.press("z").contains("can't be undone")
  expect clerk.text() == "1. One 1A. New 2. Two" and clerk.app.document.outline.is_adopted
}

test "r shows which clauses refer to which" {
  var clerk = clerk_with(["s One", "s See section 1."])
  screen = clerk.press("r")
  expect screen.contains("2 refers to 1") and screen.contains("1 is cited by 2")
  expect clerk.press(escape).contains("See section 1.")
}

const presses = [
  "s",
  "u",
  "p",
  "i",
  "\r",
  "j",
  "m",
  "d",
  "y",
  "n",
  "z",
  "Z",
  "A",
  "r",
  "o",
  up,
  down,
  page_up,
  page_down,
  left,
  ctrl_x,
  escape,
  "sNew\r",
  "pSee sections 1 to 2 \r",
]

// The session has no safety net for a panic, as the real event loop has.
test "no keys break the screen, or leave a clause without words" (
  choices: List<u8>,
  is_tiny: Bool,
) {
  var clerk = clerk_with(["s One one", "u See sections 1 to 3.", "s Two", "s Three"])
  if is_tiny { clerk.session.resize((9, 4)) }
  for choice in choices.first_items(60) {
    clerk.press(presses[choice % presses.size])
    expect fair_copy.lines_of(clerk.app.document.value).all(line => not line.segments.is_empty())
    if clerk.app.mode is :browsing { expect clerk.app.shown.value == clerk.app.document.value }
  }
}
