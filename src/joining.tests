// Joins clauses at the keys, with the real view and storage on a fake disk.
import io
import system { FakeDisk }
import ./clerk { Clerk, clerk_bringing_in, clerk_in }

with Fs, Disk, FileInfo, FileControl = FakeDisk.new()

// Presses j on the clause at this position, and returns the text on the screen.
fn Clerk.join(edit self, at: Size) -> ignorable Text { @press_on(at, "j") }

fn Clerk.expect_refusal(edit self, at: Size, reason: Str) {
  (exported, saved) = (@exported(), io.read_text("town/bylaws.json"))
  expect @join(at).contains(reason) and @app.selected == at
  expect @exported() == exported and io.read_text("town/bylaws.json") == saved
}

test "a join is saved, one undo takes it back, and redo restores it" {
  var clerk = clerk_bringing_in(
    "1. Council meets monthly. / 2. It meets at the hall. / 3. The mayor presides."
  )
  three = clerk.exported()
  two = "1. Council meets monthly. It meets at the hall.\n\n2. The mayor presides.\n"
  screen = clerk.join(1)
  expect screen.contains("› 1.   Council meets monthly. It meets")
    and screen.contains("j\u{a0}join")
  expect clerk_in("town").exported() == two

  clerk.press("z")
  expect clerk_in("town").exported() == three
  clerk.press("Z")
  expect clerk_in("town").exported() == two
}

test "what stood under a joined clause stands under the one above" {
  var clerk = clerk_bringing_in(
    "1. Notice / (1) The clerk gives notice / (2) of each meeting / (a) at the hall, and / (b) by post. / (3) Notice may be waived."
  )
  clerk.join(2)
  expect clerk.exported() == """
    1. Notice
        (1) The clerk gives notice of each meeting
            (a) at the hall, and
            (b) by post.
        (2) Notice may be waived.

    """
}

test "references follow the clauses that a join renumbers" {
  var clerk = clerk_bringing_in(
    "1. Subject to section 4, council meets monthly. / 2. Notice is posted. / 3. It is also mailed. / 4. No meeting is held in August."
  )
  expect not clerk.join(2).contains("flagged") and clerk.app.selected == 1
  expect clerk.exported() == """
    1. Subject to section 3, council meets monthly.

    2. Notice is posted. It is also mailed.

    3. No meeting is held in August.

    """
}

test "a join adds no space if either clause has no words" {
  var clerk = clerk_bringing_in("1. / 2. Meetings / 3. (1) Council meets.")
  clerk.join(1)
  clerk.join(1)
  expect clerk_in("town").exported() == "1. Meetings\n    (1) Council meets.\n"
}

test "two clauses with no words join into one, which reopens" {
  var clerk = clerk_bringing_in("1. / 2. (1) Council meets.")
  clerk.join(1)
  expect clerk_in("town").exported() == "1.\n    (1) Council meets.\n"
}

test "a join that can't be made says why, and changes nothing" {
  var clerk = clerk_bringing_in("1. A / (a) B / (1) C / (2) D / 2. E")
  for at in 0..3 { clerk.expect_refusal(at, "no clause above it") }
  clerk.expect_refusal(4, "has clauses under it")
  clerk.join(3)
  expect clerk.exported() == "1. A\n    (a) B\n    (1) C D\n\n2. E\n"
}

test "with no clauses, j does nothing" {
  var clerk = clerk_in("town")
  screen = clerk.press("")
  expect clerk.press("j") == screen and io.list_names("town").is_empty()
}

test "the screen says when a join has flagged references, and undo mends them" {
  var clerk = clerk_bringing_in("1. See section 3. / 2. B / 3. C / 4. D")
  screen = clerk.join(2)
  expect screen.contains("References to what was 3 are now flagged.")
  expect screen.contains("See section [3 deleted].") and screen.contains("1 clause flagged")
  expect clerk.press("z").contains("See section 3.") and clerk.app.flagged_count() == 0
}

test "after adoption, a join leaves a repealed marker, and can be undone" {
  var clerk = clerk_bringing_in("1. A / 2. B / 3. See section 2.", "A")
  before = clerk.exported()
  clerk.join(1)
  expect clerk.app.selected == 0
  expect clerk_in("town").exported() == "1. A B\n\n2. [Repealed]\n\n3. See section 2 [repealed].\n"
  clerk.press("z")
  expect clerk.exported() == before
}

test "after adoption, a join changes no number and no repealed clause" {
  var clerk = clerk_bringing_in("1. A / 2. [Repealed by Bylaw 12] / 3. B / 4. C / (1) D", "A")
  clerk.expect_refusal(1, "That clause has been repealed.")
  clerk.expect_refusal(2, "The one above has been repealed.")
  clerk.expect_refusal(3, "would change the adopted numbers")
}
