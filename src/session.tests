// Plays a clerk's random sessions through the keys, with undo, redo, Esc and reopening the folder.
// After each step the reader checks the text against a model, which is just the tags that each
// reference is meant to cite. A clause's words are its tag and then references, parted by "; ".
// A join leaves the other clause's tag among them.
import system { FakeDisk }
import ./clerk { Clerk, clerk_bringing_in, clerk_in, clerk_with }
import ./document { Status }
import ./fair_copy
import ./key_codes { clear_line, ctrl_x, escape, line_start, pasted }
import ./reader { Printed, are_siblings, is_lettered }

with Fs, Disk, FileInfo, FileControl = FakeDisk.new()

// One clause of a reference, or the members of a range.
data Item { tags: List<Text>, is_range: Bool }
type Reference = List<Item>

// A text that undo or redo can go back to, and the references of each clause in it.
data Version { exported: Text, is_adopted: Bool = false, cites: Map<Text, List<Reference>> = Map() }

// The clerk, and the model of what the text has to be.
type Session {
  clerk: Clerk,
  now: Version,
  past: List<Version> = [],
  future: List<Version> = [],
  // The tag that each number was given to, from adoption on.
  owners: Map<Text, Text> = Map(),
  tag_count: Int = 0,
}

fn Session.was_refused(self) -> Bool { @clerk.app.notice is some(notice) and notice.is_warning }

fn Session.on_screen(self) -> Text { fair_copy.numbered_text(@clerk.app.lines.value) }

fn Session.clauses(self) -> List<Printed> { reader.clauses_in(@on_screen()) }

// A repealed clause shows no tag, so it's known by its number.
fn Session.tag_of(self, clause: Printed) -> Text {
  if is_repealed(clause) { @owners[clause.number()] } else { clause.tag }
}

fn is_repealed(clause: Printed) -> Bool { clause.tag == "[Repealed]" }

fn references_in(words: Str) -> List<Text> {
  parted = words.words().map(word => if is_tag(word) { ";" } else { "{word}" }).join(" ")
  parted.split(';').map(reference => "{reference.trim()}").filter(each => not each.is_empty())
}

// A tag is like K or T12, and a number like A1 isn't one.
fn is_tag(word: Str) -> Bool {
  word[0] is 'A'..='Z' and (word.trim_suffix(";").size == 1 or word[0] == 'T')
}

fn Session.new_tag(edit self) -> Text {
  @tag_count += 1
  "T{@tag_count}"
}

fn Session.check(edit self) {
  expect @clerk.app.mode is :browsing and @on_screen() == @now.exported
  clauses = @clauses()
  tags = clauses.map(clause => @tag_of(clause))
  numbers = clauses.map(clause => clause.number())
  expect Set.of(numbers).size == numbers.size and Set.of(tags) == Set.of(@now.cites.keys())

  for number, tag in @owners { expect numbers.find(number) is some(at) and tags[at] == tag }
  if @now.is_adopted {
    for at, number in numbers { @owners[number] = tags[at] }
  }

  for clause in clauses.filter(clause => not is_repealed(clause)) {
    references = references_in(clause.words)
    expect references.size == @now.cites[clause.tag].size
    for at, reference in references {
      meant = @now.cites[clause.tag][at].flat_map(item => item.tags)
      named = reader.reading(reference, clause, clauses).flatten()
      expect named.map(each => tags[each]).sorted() == meant.filter(tag => tags.has(tag)).sorted()
      expect reference.count(" deleted]") == meant.count(tag => not tags.has(tag))
      expect reference.contains("repealed]") == named.any(each => is_repealed(clauses[each]))
    }
  }
}

// Records a finished change.
fn Session.finish(edit self, cites: Map<Text, List<Reference>>) {
  @past.push(@now)
  @future.clear()
  @now = Version { ..@now, exported: @on_screen(), cites }
}

// Starts again from the file, as after a kill.
fn Session.reopen(edit self) {
  self = Session {
    clerk: clerk_in(@clerk.folder),
    now: @now,
    owners: @owners,
    tag_count: @tag_count,
  }
}

// Brings the export into empty bylaws, where every reference has to cite the same tags.
fn Session.check_bringing_in(self, status: Status) {
  clerk =
    clerk_bringing_in(@now.exported, if status == :adopted { "A" } else { "D" }, "./{status.name}")
  var other = Session { clerk, now: @now, owners: @owners }
  other.now.is_adopted = status == :adopted
  if status == :draft {
    in_force = @clauses().map(clause => clause.tag)
    other.now.cites.retain((tag, _) => in_force.has(tag))
    (other.now.exported, other.owners) = (other.on_screen(), Map())
  }

  other.check()
}

// What a reference in the clause at `at` cites when it's typed by the numbers in `clauses`.
fn Session.meaning(self, reference: Str, at: Size, clauses: [Printed]) -> Reference {
  reader.reading(reference, clauses[at], clauses).map(item => Item {
    tags: item.map(member => @tag_of(clauses[member])),
    is_range: item.size > 1,
  })
}

// Rewording attaches a clause's references as they read, and leaves their flags as they are.
fn Session.reread(self, at: Size) -> List<Reference> {
  clauses = @clauses()
  List.filled_by(references_in(clauses[at].words).size, index => {
    deleted = @now.cites[clauses[at].tag][index]
      .flat_map(item => item.tags)
      .filter(tag => not @now.cites.has(tag))
    @meaning(references_in(clauses[at].words)[index], at, clauses)
      + [Item { tags: deleted, is_range: false }]
  })
}

type Form = single | range | list | range_and_one | chain
data Citing { form: Form, first: u8, length: u8, is_short: Bool }

// Words a reference in the clause `here`.
fn Citing.text(self, here: Printed, clauses: [Printed]) -> Text {
  first = clauses[@first % clauses.size]
  above = first.parts[..first.parts.size - 1]
  is_near = @is_short
    and not above.is_empty()
    and here.parts.first_items(above.size) == above
    and (above.size == 2
      or not is_lettered(own_part(first))
      or here.parts.all(part => part == above[0] or is_lettered(part)))
  label = if is_near { own_part(first) } else { first.number() }
  later = clauses[@first % clauses.size + 1..]
    .filter(clause => are_siblings(clause, first))
    .first_items(1 + @length % 3)
    .map(clause => own_part(clause))
  noun = noun_of(first.parts)
  last = later.last() else return chain(first.parts, here, @is_short)
  match @form {
    :single => "{noun} {label}"
    :range => "{noun}s {label} to {last}"
    :list => "{noun}s {([label].list() + later[..later.size - 1].list()).join(", ")} or {last}"
    :range_and_one =>
      "{noun}s {label} to {last} and {clauses[@length % clauses.size].number()}".replace(
        noun,
        "clause",
      )
    :chain => chain(first.parts, here, @is_short)
  }
}

fn own_part(clause: Printed) -> Text { clause.parts[clause.parts.size - 1] }

fn noun_of(parts: [Text]) -> Str {
  if parts.size == 1 { return "section" }
  if is_lettered(parts[parts.size - 1]) { "paragraph" } else { "subsection" }
}

// Words a number as "paragraph (a) of subsection (2) of section 4", which may stop before the
// section.
fn chain(parts: [Text], here: Printed, is_short: Bool) -> Text {
  link = "{noun_of(parts)} {parts[parts.size - 1]}"
  is_enough = is_short and noun_of(parts) == "subsection" and parts[0] == here.parts[0]
  if parts.size == 1 or is_enough {
    link
  } else {
    "{link} of {chain(parts[..parts.size - 1], here, is_short)}"
  }
}

type Reply = yes | no | go_back | kill

// Presses `key` to end a change that has placed the selected clause, and answers its questions. The
// model says just which have to be asked: one for each range that has the clause's neighbors.
fn Session.conclude(edit self, key: Str, cites: Map<Text, List<Reference>>, replies: [Reply]) {
  var screen = @clerk.press(key)
  if @was_refused() {
    expect @clerk.app.mode is :moving(_) or (key == ctrl_x and @now.is_adopted)
    @clerk.press(escape)
    return
  }

  clauses = @clauses()
  newcomer = clauses[@clerk.app.selected].tag
  neighbors = @neighbors(clauses, is_split: key == ctrl_x)
  var answered = copy cites, asked = 0
  for clause in clauses.filter(clause => not is_repealed(clause)) {
    for edit reference in answered[clause.tag] {
      if reference.any(item => item.tags.has(newcomer)) { continue }
      for edit item in reference {
        if not (item.is_range and neighbors is some(tags) and tags.all(tag => item.tags.has(tag))) {
          continue
        }

        expect screen.contains("cited in {noun_of(clause.parts)} {clause.number()} will read")
        reply = replies.get(asked) else :yes
        asked += 1
        match reply {
          :yes | :no => screen = @clerk.press(if reply == :yes { "y" } else { "n" })
          :go_back => {
            // A move is called off, but typed words are still there to be entered again.
            @clerk.press(escape)
            if @clerk.app.mode is :typing(_) { @conclude(key, cites, replies[asked..]) }
            return
          }
          :kill => return @reopen()
        }

        if reply == :yes { item.tags.push(newcomer) }
      }
    }
  }

  @finish(answered)
}

// The tags that a range has to have, for the selected clause to have landed inside it.
fn Session.neighbors(self, clauses: [Printed], is_split: Bool) -> List<Text>? {
  at = @clerk.app.selected
  previous = try clauses[..at].last_where(clause => are_siblings(clause, clauses[at]))
  if is_split { return [@tag_of(previous)] }
  next = try clauses[at + 1..].first_where(clause => are_siblings(clause, clauses[at]))
  [@tag_of(previous), @tag_of(next)]
}

fn Session.add(edit self, at: Size, key: Str, citings: [Citing], replies: [Reply]) {
  @clerk.press_on(at, key)
  expect @now.is_adopted or not @was_refused()
  if @was_refused() { return }

  var clauses = @clauses(), cites = copy @now.cites
  (new_at, tag) = (@clerk.app.selected, @new_tag())
  clauses[new_at].tag = tag
  references = citings.first_items(3).map(citing => citing.text(clauses[new_at], clauses))
  cites[tag] = references.map(reference => @meaning(reference, new_at, clauses))
  @clerk.press(pasted("{tag} {references.join("; ")}"))
  @conclude("\r", cites, replies)
}

// Adds a reference to the words that the editor offers.
fn Session.cite(edit self, at: Size, citing: Citing, is_kept: Bool) {
  clauses = @clauses()
  @clerk.press_on(at, "\r")
  expect @was_refused() == is_repealed(clauses[at])
  if @was_refused() { return }

  reference = citing.text(clauses[at], clauses)
  var cites = copy @now.cites
  cites[clauses[at].tag] = @reread(at) + [@meaning(reference, at, clauses)]
  @clerk.press(pasted("{if clauses[at].words.is_empty() { "" } else { ";" }} {reference}"))
  @clerk.press(if is_kept { "\r" } else { escape })
  if is_kept { @finish(cites) }
}

// Splits a clause between two of its references, and gives the second half a tag.
fn Session.split(edit self, at: Size, choice: u8, replies: [Reply]) {
  clause = copy @clauses()[at]
  if is_repealed(clause) { return }

  offered = references_in(@clerk.app.shown.editable(at).trim_prefix(clause.tag))
  (kept, tag, meant) = (choice % (offered.size + 1), @new_tag(), @reread(at))
  var cites = copy @now.cites
  cites[clause.tag] = copy meant[..kept]
  cites[tag] = copy meant[kept..]
  @clerk.press_on(at, "\r{clear_line}{pasted(" {tag} {offered[kept..].join("; ")}")}")
  @clerk.press("{line_start}{pasted("{clause.tag} {offered[..kept].join("; ")}")}")
  @conclude(ctrl_x, cites, replies)
}

fn Session.join(edit self, at: Size) {
  before = @clauses()
  @clerk.press_on(at, "j")
  has_clauses_under = before.get(at + 1) is some(next) and next.parts.size > before[at].parts.size
  expect @was_refused()
    == (at == 0
      or not are_siblings(before[at - 1], before[at])
      or before[at - 1..at + 1].any(is_repealed)
      or (@now.is_adopted and has_clauses_under))
  if @was_refused() { return }

  // Each other clause keeps its level and its depth, and no tag is lost or out of order.
  var others = copy before, after = @clauses()
  others.remove(at)
  if @now.is_adopted { expect is_repealed(after.remove(at)) }
  expect after.map(shape_of) == others.map(shape_of) and @clerk.app.selected == at - 1
  expect tags_in(after) == tags_in(before)

  var cites = copy @now.cites
  cites[before[at - 1].tag] += @now.cites[before[at].tag]
  if not @now.is_adopted { cites.swap_remove(before[at].tag) }
  @finish(cites)
}

fn shape_of(clause: Printed) -> Text { "{clause.tag} {noun_of(clause.parts)} {clause.parts.size}" }

fn tags_in(clauses: [Printed]) -> List<Text> {
  words = clauses.map(clause => "{clause.tag} {clause.words}").join(" ")
  words.words().map(word => "{word}").filter(word => is_tag(word))
}

fn Session.move(edit self, at: Size, to: Size, key: Str, replies: [Reply]) {
  @clerk.press_on(at, "m")
  expect @was_refused() == @now.is_adopted
  if @was_refused() { return }
  @clerk.app.select(to)
  @conclude(key, copy @now.cites, replies)
}

fn Session.remove(edit self, at: Size) {
  before = @clauses()
  @clerk.press_on(at, "d")
  expect @was_refused() == is_repealed(before[at])
  if @was_refused() { return }

  @clerk.press("y")
  gone = before.filter(
    clause => is_repealed(clause)
      or clause.parts.first_items(before[at].parts.size) == before[at].parts
  )
  expect @clauses().filter(clause => not is_repealed(clause)).map(clause => clause.tag)
    == before.filter(clause => not gone.has(clause)).map(clause => clause.tag)

  var cites = copy @now.cites
  if not @now.is_adopted {
    cites.retain((tag, _) => gone.all(clause => clause.tag != tag))
  }

  @finish(cites)
}

fn Session.adopt(edit self) {
  @clerk.press("Ay")
  expect @on_screen() == @now.exported
  @finish(copy @now.cites)
  @now.is_adopted = true
}

// Undo can't take back adoption, or a clause that was added since.
fn Session.undo(edit self) {
  @clerk.press("z")
  version = copy (@past.last() else return)
  if @now.is_adopted and not (version.is_adopted and version.cites.size == @now.cites.size) {
    return
  }

  @past.pop()
  @future.push(replace(edit @now, version))
}

fn Session.redo(edit self) {
  @clerk.press("Z")
  version = @future.pop() else return
  @past.push(replace(edit @now, version))
}

table Spot   | key: Str {
  section    | "s"
  subsection | "u"
  paragraph  | "p"
  above      | "i"
}

type Step =
  | add(at: u8, spot: Spot, citings: List<Citing>, replies: List<Reply>)
  | cite(at: u8, citing: Citing, is_kept: Bool)
  | split(at: u8, choice: u8, replies: List<Reply>)
  | join(at: u8)
  | move(at: u8, to: u8, spot: Spot?, replies: List<Reply>)
  | remove(at: u8)
  | undo
  | redo
  | reopen

fn Session.take_step(edit self, step: Step) {
  count = @clauses().size
  if count == 0 and step is not :undo | :reopen { return @add(0, "s", [], []) }
  match step {
    :add(at, spot, citings, replies) => @add(at % count, spot.key, citings, replies)
    :cite(at, citing, is_kept) => @cite(at % count, citing, is_kept)
    :split(at, choice, replies) => @split(at % count, choice, replies)
    :join(at) => @join(at % count)
    :move(at, to, spot, replies) => @move(at % count, to % count, spot?.key else "\r", replies)
    :remove(at) => @remove(at % count)
    :undo => @undo()
    :redo => @redo()
    :reopen => @reopen()
  }
}

fn new_session() -> Session {
  clerk = clerk_with([
    "s A sections 2 to 4; paragraph (a) of subsection (2)",
    "u B subsections 2(1), (2) or (3); subsections 2(1) to (3)",
    "u C paragraphs (a) to (c); clauses 1 to 3 and 2(2)",
    "p D",
    "p E subsection (2) of section 2",
    "p F",
    "s G sections 1 to 4",
    "u H subsections (1) to (3); paragraphs 1(2)(a) to (c)",
    "u I",
    "u J",
    "s K",
    "p L",
    "s M",
  ])

  var session = Session {
    now: Version { exported: fair_copy.numbered_text(clerk.app.lines.value) },
    clerk,
  }

  clauses = session.clauses()
  for at, clause in clauses {
    session.now.cites[clause.tag] =
      references_in(clause.words).map(reference => session.meaning(reference, at, clauses))
  }

  session
}

test "through any session, a reference keeps its clauses, and a range grows only by a yes" (
  drafting: List<Step>,
  amending: List<Step>,
) {
  set_time_limit(120s)
  var session = new_session()
  for step in drafting.first_items(20) {
    session.take_step(step)
    session.check()
  }

  if session.clauses().is_empty() { return }
  session.adopt()
  session.check()
  for step in amending.first_items(20).list() + [Step.reopen] {
    session.take_step(step)
    session.check()
  }

  for status in Status.all { session.check_bringing_in(status) }
}
