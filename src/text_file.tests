import ./helpers { draft }
import ./number { Level }
import ./outline { Place }

// A slash stands for a line break in these files, as in the ticket's cases.
fn read_lines(file: Str) -> List<Clause> { read(file.replace("/", "\n")) }

// Lists each clause as its number and its words, with a star if it's repealed.
fn listing(file: Str) -> Text {
  read_lines(file)
    .map(clause => "{clause.number}{if clause.is_repealed { "*" } else { "" }}={clause.words}")
    .join("; ")
}

fn refusal(file: [u8]) -> Text {
  _ = read(file.replace("/", "\n")) catch problem { return problem.message() }
  "It was read."
}

test "the labels decide the levels, whatever the indentation, blank lines and line ends" {
  (start, end) = (each("", "\u{feff}", "\n \n"), each("\n", "\r\n", " \n\t\n\u{a0}\n    "))
  lines = ["1. A", "(a)\tB", "(1)\u{a0}C", "(a)  D", "(aa) E", "(1A) F", "1A. G"]
  expect listing("{start}{lines.join(end)}{each("", end)}")
    == "1=A; 1(a)=B; 1(1)=C; 1(1)(a)=D; 1(1)(aa)=E; 1(1A)=F; 1A=G"
}

test "a line may open with several labels, and a clause may have no words" {
  expect listing("1. (1) (a) A/2./(1)/3. (a) B") == "1=; 1(1)=; 1(1)(a)=A; 2=; 2(1)=; 3=; 3(a)=B"
  expect listing("1. 2. A/(a) (b) B/(b) (1) C") == "1=2. A; 1(a)=(b) B; 1(b)=(1) C"
}

test "a line with no label continues the one above" {
  line =
    each("more", "2 days", "2.5 days", "2.B", "(1)(a) B", "1(1). B", "(1). B", "1a. B", "(A) B")
  expect listing("1. A /  {line}/end") == "1=A {line} end"
  expect listing("1./{line}") == "1={line}"
}

test "a clause is repealed if its words are just one bracket that begins with Repealed" {
  marker = each("[Repealed]", "[Repealed by/Bylaw 12]", "[Repealed by Bylaw 12 [2019]]")
  expect listing("1. {marker}") == "1*={marker.replace("/", " ")}"

  words = each("[Repealed] A", "[Repealed] [2019]", "[Repealed", "A [Repealed]", "[Not Repealed]")
  expect listing("1. {words}") == "1={words}"
}

test "what's under a repealed clause has to be repealed too, and what's beside it needn't be" {
  expect listing("1. [Repealed]/(1) [Repealed/2019]/2. (a) [Repealed]/(1) A")
    == "1*=[Repealed]; 1(1)*=[Repealed 2019]; 2=; 2(a)*=[Repealed]; 2(1)=A"
  expect refusal("1. [Repealed]/(1) B")
    == "Refused at line 2: 1(1) is in force under 1, which is repealed."
  expect refusal("1. [Repealed]/(1) [Repealed]/(2) B").contains("line 3: 1(2) is in force under 1,")
  expect refusal("1. [Repealed]/(1) (a) [Repealed]").contains("line 2: 1(1) is in force")
  expect refusal("1. (1) [Repealed]/(a) B").contains("line 2: 1(1)(a) is in force under 1(1),")
}

test "a file is refused at the line of its first problem" {
  (file, expected) = each(
    ("Procedure Bylaw/1. A", "line 1: these words have no label"),
    ("(1) A", "line 1: a subsection or a paragraph comes before any section"),
    ("//(a) A/1. B", "line 3: a subsection or a paragraph comes before any section"),
    ("1. A//PART 2/2. B", "line 3: these words have no label"),
    ("1. A/2. B/2. C", "line 3: 2 is repeated"),
    ("1. (1) A/(a) B/more/(1) C//PART 2", "line 4: 1(1) is repeated"),
    ("1. A/2. B/1A. C", "line 3: 1A is out of order, after 2"),
    ("1. [Repealed]/(1) B/1. C", "line 2: 1(1) is in force"),
    ("", "no clause"),
    ("\u{feff} /\r/", "no clause"),
  )
  expect refusal(file).contains(expected)
}

test "a skipped number is refused, with the line that would mend it" {
  (file, line, missing) = each(
    ("1. A/3. B", 2, "2."),
    ("2. A", 1, "1."),
    ("A1. A/2. B", 2, "1."),
    ("B1. A/1. B", 1, "A1."),
    ("1. A/(2) B", 2, "(1)"),
    ("1. (1) A/2. (2) B", 2, "(1)"),
    ("1. (a) A/(1) B/(b) C", 3, "(a)"),
    ("1. A/1B. B", 2, "1A."),
    ("1. A/1AA. B", 2, "1A."),
    ("1. A/1ZA. B/1B. C", 3, "1A."),
    ("1. A/1ZB. B", 2, "1ZA."),
    ("1. A/2A. B", 2, "2."),
    ("1. A/2ZA. B", 2, "2."),
    ("1. A/(a) B/(b) C/(i) D", 4, "(h)"),
    ("1. A/(z1) B", 2, "(z)"),
  )
  expect refusal(file).starts_with("Refused at line {line}: ")
  expect refusal(file).contains("such as \"{missing} [Repealed]\"")
}

test "the numbers that the editor gives out are all read, however the clauses were inserted" (
  insertions: List<(u8, Level)>,
  crowded: (u8, Level),
) {
  var outline = draft("sup{"p".repeat(26)}uss")
  outline.adopt()
  for (from, level) in insertions.first_items(40).list() + List.filled(30, crowded) {
    _ = outline.insert(Place { from: from % (outline.clauses.size + 1), level }) catch _ {
      continue
    }
  }

  numbers = outline.clauses.map(clause => clause.number)
  expect read(numbers.map(each => each.label()).join("\n")).map(clause => clause.number) == numbers
}

test "a draft's numbers are refused if one is left out ahead of its sibling" {
  numbers = draft("sppuu{"p".repeat(28)}uss").clauses.map(clause => clause.number)
  gone = numbers[each(0..numbers.size)]
  kept = numbers.filter(each => each != gone and not each.is_under(gone))
  file = kept.map(each => each.label()).join("/")
  expect refusal(file).contains("{gone} is missing")
    == kept.any(each => each.is_sibling_of(gone) and gone.is_before(each))
}

test "a file that isn't UTF-8 is refused, at its first problem too" {
  (before, after, expected) = each(
    ("", "1. A", "line 1: the file isn't UTF-8"),
    ("1. A/Caf", "", "line 2: the file isn't UTF-8"),
    ("1. A/2. Caf", "/2. B", "line 2: the file isn't UTF-8"),
    ("1. A/1. B/2. Caf", "", "line 2: 1 is repeated"),
  )
  expect refusal(concat([before, [u8(0xe9)], after])).contains(expected)
}

test "any bytes are either read, or refused at one of their lines" (contents: List<u8>) {
  _ = read(contents) catch problem {
    if problem is :at_line(line, _) { expect 1 <= line <= contents.split('\n').count() }
  }
}
