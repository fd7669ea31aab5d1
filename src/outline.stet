// Which clauses there are, in what order and under which numbers. It holds none of their words.
import json { Json }
import ./number { Level, Number }
import ./refusal { Refusal }

// A clause keeps its id for life, whatever happens to its number.
pub type Id = Size

pub data Clause { id: Id, number: Number, is_repealed: Bool = false }

// Where a clause is to go: at `level`, in the first spot at or after position `from` that doesn't
// part another clause from those under it.
pub data Place { from: Size, level: Level }

// The clauses are in reading order, so those under a clause come straight after it.
pub type Outline {
  pub readonly clauses: List<Clause> = [],
  pub readonly is_adopted: Bool = false,
  // The clauses that were deleted from the draft, each with the last number that it had.
  pub readonly deleted: List<Clause> = [],
  pub readonly next_id: Id = 0,
}
  claim is_in_order(@clauses)
  // This is written out because loading a file doesn't test a claim of `all_distinct`.
  // allow(slow-guard): it compares only ids, and bylaws have thousands of clauses at most.
  claim every at in 0..@clauses.size {
    every earlier in 0..at { @clauses[earlier].id != @clauses[at].id }
  }
  claim every clause in @clauses { clause.id < @next_id }
  // A deleted clause's id never comes back, so nothing that cited it can slide onto another.
  // allow(slow-guard): as above.
  claim every gone in @deleted {
    gone.id < @next_id and @clauses.all(clause => clause.id != gone.id)
  }
  // Only an adopted clause is repealed. Renumbering a draft would bring one back into force.
  claim @is_adopted or @clauses.all(clause => not clause.is_repealed)
  claim every method { keeps_adopted_numbers(old self, self) }
  claim every method { keeps_removals(old self, self) }
  claim every method except [remove, join, bring_in_adopted, bring_in_draft] {
    removes_nothing(old self, self)
  }
  // A new clause always gets an id that no clause has had.
  claim every method {
    @next_id >= old @next_id and every now in @clauses {
      now.id >= old @next_id or any was in old @clauses { was.id == now.id }
    }
  }

pub Outline is Json

// Adoption is final, and from then on every clause stays, under the number that it has.
pub spec fn keeps_adopted_numbers(before: Outline, after: Outline) -> Bool {
  if before.is_adopted {
    after.is_adopted and every was in before.clauses {
      any now in after.clauses { now.id == was.id and now.number == was.number }
    }
  }
}

// A repealed clause stays repealed, and a deleted one stays deleted.
pub spec fn keeps_removals(before: Outline, after: Outline) -> Bool {
  before.deleted.is_prefix_of(after.deleted) and every was in before.clauses {
    if was.is_repealed { after.clauses.has(was) }
  }
}

// No clause is deleted or repealed, and no new one starts out repealed.
spec fn removes_nothing(before: Outline, after: Outline) -> Bool {
  has_every_id(before.clauses, after.clauses)
    and after.deleted == before.deleted
    and every now in after.clauses {
      if now.is_repealed { before.clauses.has(now) }
    }
}

// The clause at `at` is gone from `after`, with each whose number begins with its own, and no
// other.
pub spec fn is_removal(before: Outline, after: Outline, at: Size) -> Bool {
  at < before.clauses.size and every was in before.clauses {
    is_taken = was.number.begins_with(before.clauses[at].number)
    if before.is_adopted {
      after.clauses.has(Clause { ..was, is_repealed: was.is_repealed or is_taken })
    } else if is_taken {
      after.deleted.has(was)
    } else {
      any now in after.clauses { now.id == was.id and not now.is_repealed }
    }
  }
}

// The clause at `at` comes straight after a sibling, and neither is repealed. After adoption, it
// has nothing under it either.
pub spec fn Outline.can_join(self, at: Size) -> Bool {
  @are_neighbors(at - 1, at)
    and not (@clauses[at - 1].is_repealed or @clauses[at].is_repealed)
    and not (@is_adopted and depth_at(self, at + 1) > depth_at(self, at))
}

// Just the clause at `at` is gone from `after`. The others keep their order and their levels.
pub spec fn is_join(before: Outline, after: Outline, at: Size) -> Bool {
  joined = before.clauses.get(at) else return false
  after.is_adopted == before.is_adopted
    and if before.is_adopted {
      after.deleted == before.deleted
        and after.clauses == before.clauses.with_item_at(at, Clause { ..joined, is_repealed: true })
    } else {
      after.deleted == before.deleted + [joined]
        and after.clauses.size == before.clauses.size - 1
        and every index, now in after.clauses {
          was = before.clauses[if index < at { index } else { index + 1 }]
          now.id == was.id and now.number.level() == was.number.level()
        }
    }
}

spec fn has_every_id(before: [Clause], after: [Clause]) -> Bool {
  every was in before {
    any now in after { now.id == was.id }
  }
}

// An adopted number is never given to another clause.
pub proof fn is_never_reused(before: Outline, after: Outline, was: Size, now: Size) {
  require before.is_adopted and keeps_adopted_numbers(before, after)
  require was < before.clauses.size and now < after.clauses.size
  claim (before.clauses[was].number == after.clauses[now].number)
    == (before.clauses[was].id == after.clauses[now].id)

  prove every other in 0..now { after.clauses[other].number != after.clauses[now].number } by {
    numbers_rise(after, other, now)
  }

  prove every other in now + 1..after.clauses.size {
    after.clauses[other].number != after.clauses[now].number
  } by {
    numbers_rise(after, now, other)
  }
}

fn is_in_order(clauses: [Clause]) -> Bool {
  every at in 0..clauses.size { follows(number_before(clauses, at), clauses[at].number) }
}

// Whether `next` may come straight after `previous`: its own part is higher, and it has the same
// parts above that, so its parent is there.
pub fn follows(previous: Number, next: Number) -> Bool {
  level = next.level()
  next.section != number.absent
    and next == previous.with_part(level, next.part(level))
    and previous.part(level).is_before(next.part(level))
}

fn number_before(clauses: [Clause], at: Size) -> Number {
  if at == 0 { Number {} } else { clauses[at - 1].number }
}

// No two clauses have the same number, and the numbers run in order.
pub proof fn numbers_rise(outline: Outline, first: Size, second: Size) {
  require first < second < outline.clauses.size
  claim outline.clauses[first].number.is_before(outline.clauses[second].number)
  claim outline.clauses[first].number != outline.clauses[second].number

  if first + 1 < second { numbers_rise(outline, first, second - 1) }
}

pub proof fn all_numbers_rise(outline: Outline) {
  claim every second, later in outline.clauses {
    every first in 0..second { outline.clauses[first].number.is_before(later.number) }
  } by {
    numbers_rise(outline, first, second)
  }
}

// The clauses whose numbers begin with that of the one at `at` are the deeper ones straight after
// it.
proof fn family_is_together(outline: Outline, at: Size, end: Size, other: Size) {
  require at < end <= outline.clauses.size and other < outline.clauses.size
  require every inside in at + 1..end { depth_at(outline, inside) > depth_at(outline, at) }
  require end == outline.clauses.size or depth_at(outline, end) <= depth_at(outline, at)
  claim outline.clauses[other].number.begins_with(outline.clauses[at].number) == (at <= other < end)
  decreases other

  if other < at { numbers_rise(outline, other, at) }
  if at < other < end { family_is_together(outline, at, end, other - 1) }
  if other >= end { family_is_together(outline, at, end, end - 1) }
  if other > end { numbers_rise(outline, end, other) }
}

spec fn depth_at(outline: Outline, at: Size) -> Int {
  clause = outline.clauses.get(at) else return 0
  clause.number.level().depth
}

pub fn Outline.new() -> Outline { Outline {} }

pub fn Outline.position(self, id: Id) -> Size? {
  claim every at, clause in @clauses { (result == at) == (clause.id == id) }
  claim if result is some(at) { at < @clauses.size }

  // A file's clauses come in with their ids in order, and its ranges can have many members to find.
  likely = @clauses.partition_point(clause => clause.id < id)
  if @clauses.get(likely)?.id == id { return likely }
  @clauses.find_where(clause => clause.id == id)
}

pub spec fn Outline.lacks(self, id: Id) -> Bool { @clauses.all(clause => clause.id != id) }

pub fn Outline.ever_had(self, id: Id) -> Bool {
  @position(id) is not none or @deleted.any(gone => gone.id == id)
}

// What has become of a clause that was cited.
pub type Standing = in_force(Number) | repealed(Number) | deleted(Number)

pub fn Outline.standing(self, id: Id) -> Standing {
  claim every clause in @clauses {
    if clause.id == id {
      if clause.is_repealed {
        result is :repealed(now) and now == clause.number
      } else {
        result is :in_force(now) and now == clause.number
      }
    }
  }

  claim (result is :deleted(_)) == @clauses.all(clause => clause.id != id)
  claim (result is :repealed(_)) == @clauses.any(clause => clause.id == id and clause.is_repealed)

  if @position(id) is some(at) {
    found = @clauses[at]
    return if found.is_repealed { :repealed(found.number) } else { :in_force(found.number) }
  }

  gone = @deleted.first_where(clause => clause.id == id) else panic("ids come from the outline")
  :deleted(gone.number)
}

// Returns the position of the clause that has this number now.
pub fn Outline.find(self, wanted: Number) -> Size? {
  claim every at, clause in @clauses { (result == at) == (clause.number == wanted) }
  claim if result is some(at) { at < @clauses.size }

  proof all_numbers_rise(self)
  at = @clauses.partition_point(clause => clause.number.is_before(wanted))
  if @clauses.get(at)?.number == wanted { at } else { none }
}

// Returns the position after the clause at `at` and all that's under it.
pub fn Outline.end_of(self, at: Size) -> Size {
  require at < @clauses.size
  claim at < result <= @clauses.size
  claim every other, clause in @clauses {
    clause.number.begins_with(@clauses[at].number) == (at <= other < result)
  }

  end = skip_deeper(@clauses, at + 1, @clauses[at].number.level())
  prove every other, clause in @clauses {
    clause.number.begins_with(@clauses[at].number) == (at <= other < end)
  } by {
    family_is_together(self, at, end, other)
  }

  end
}

// The clauses at these positions are siblings, with no other sibling between them.
pub spec fn Outline.are_neighbors(self, first: Int, second: Int) -> Bool {
  0 <= first < second < @clauses.size
    and @clauses[first].number.is_sibling_of(@clauses[second].number)
    and every inside in first + 1..second {
      not @clauses[inside].number.is_sibling_of(@clauses[first].number)
    }
}

pub fn Outline.previous_sibling(self, at: Size) -> Size? {
  require at < @clauses.size
  claim if result is some(previous) { @are_neighbors(previous, at) }
  claim every previous in 0..at {
    if @are_neighbors(previous, at) { result == previous }
  }

  @clauses[..at].find_last_where(clause => clause.number.is_sibling_of(@clauses[at].number))
}

pub fn Outline.next_sibling(self, at: Size) -> Size? {
  require at < @clauses.size
  claim if result is some(next) { @are_neighbors(at, next) }
  claim every next in 0..@clauses.size {
    if @are_neighbors(at, next) { result == next }
  }

  end = @end_of(at)
  prove every next in end + 1..@clauses.size {
    @clauses[end].number.is_before(@clauses[next].number)
  } by {
    numbers_rise(self, end, next)
  }

  prove if end < @clauses.size { @clauses[at].number.is_before(@clauses[end].number) } by {
    numbers_rise(self, at, end)
  }

  if (try @clauses.get(end)).number.is_sibling_of(@clauses[at].number) { end } else { none }
}

fn skip_deeper(clauses: [Clause], from: Size, level: Level) -> Size {
  require from <= clauses.size
  claim from <= result <= clauses.size
  claim result == clauses.size or clauses[result].number.level().depth <= level.depth
  claim every at in from..result { clauses[at].number.level().depth > level.depth }

  var at = from
  while at < clauses.size and clauses[at].number.level().depth > level.depth { at += 1 }
  at
}

// Adds a clause, whose id is `next_id` as it was, and returns its position.
pub fn Outline.insert(edit self, place: Place) -> Size {
  require place.from <= @clauses.size
  claim if succeeds {
    @clauses[result].id == old @next_id and has_every_id(old @clauses, @clauses)
  }

  claim if fails { identical(self, old self) }

  at = skip_deeper(@clauses, place.from, place.level)
  @add_at(at, place.level)
  at
}

// Adds a sibling straight after the clause at `at`, for the second half of its words. The clauses
// that were under it stay below those words, and so go to the new sibling.
pub fn Outline.split(edit self, at: Size) {
  require at < @clauses.size
  claim has_every_id(old @clauses, @clauses)

  if @clauses[at].is_repealed { fail Refusal.repealed }
  @add_at(at + 1, @clauses[at].number.level())
}

fn Outline.add_at(edit self, at: Size, level: Level) {
  require at <= @clauses.size

  if @is_adopted {
    @clauses.insert(at, Clause { id: @next_id, number: @free_number(at, level) })
  } else {
    var rows = rows_of(@clauses)
    rows.insert(at, Row { id: @next_id, level })
    @clauses = numbered(rows)
  }

  @next_id += 1
}

// Finds a number that fits at position `at` without disturbing its neighbors.
fn Outline.free_number(self, at: Size, level: Level) -> Number {
  require at <= @clauses.size
  claim if succeeds { follows(number_before(@clauses, at), result) }
  claim if succeeds and at < @clauses.size { follows(result, @clauses[at].number) }

  if at == 0 and level != :section { fail Refusal.no_section }
  previous = number_before(@clauses, at)
  if @is_repealed(previous.with_part(level, number.absent)) { fail Refusal.repealed }

  low = previous.part(level)
  if @clauses.get(at) is some(next) {
    if next.number.level().depth > level.depth { fail Refusal.cannot_split }
    if next.number.level() == level {
      return previous.with_part(level, number.between(low, next.number.part(level)))
    }
  }

  previous.with_part(level, low.next_whole())
}

fn Outline.is_repealed(self, wanted: Number) -> Bool {
  @find(wanted) is some(at) and @clauses[at].is_repealed
}

// Whether undo or redo may put `other` in this outline's place.
pub fn Outline.can_become(self, other: Outline) -> Bool {
  claim if result { keeps_adopted_numbers(self, other) }
  claim if not @is_adopted { result }

  if not @is_adopted { return true }
  other.is_adopted and @clauses.size <= other.clauses.size and every at in 0..@clauses.size {
    other.clauses[at].id == @clauses[at].id and other.clauses[at].number == @clauses[at].number
  }
}

// Freezes the numbers.
pub fn Outline.adopt(edit self) {
  claim fails == @clauses.is_empty()
  claim @clauses == old @clauses and (fails or @is_adopted)

  if @clauses.is_empty() { fail Refusal.nothing_to_adopt }
  @is_adopted = true
}

// A clause of existing bylaws, under the number that it has there.
pub data Arrival { number: Number, is_repealed: Bool }

pub fn Outline.is_empty_draft(self) -> Bool { @clauses.is_empty() and not @is_adopted }

// Fills an empty draft with existing clauses, and freezes their numbers as they are. Their ids
// count from `next_id`.
pub fn Outline.bring_in_adopted(edit self, arrivals: [Arrival]) {
  require is_in_order(with_ids(arrivals, 0))
  claim fails == not (old self).is_empty_draft()
  claim if fails { identical(self, old self) }
  claim if succeeds { @is_adopted and @clauses == with_ids(arrivals, old @next_id) }

  if not @is_empty_draft() { fail Refusal.not_empty }
  @clauses = with_ids(arrivals, @next_id)
  @next_id += arrivals.size
  @is_adopted = true
}

// Gives the clauses the same ids, but deletes the repealed ones and numbers the rest afresh.
pub fn Outline.bring_in_draft(edit self, arrivals: [Arrival]) {
  claim if fails { identical(self, old self) }
  claim if succeeds {
    not @is_adopted and every at, arrival in arrivals {
      id = old @next_id + at
      if arrival.is_repealed {
        any gone in @deleted { gone.id == id and gone.number == arrival.number }
      } else {
        any clause in @clauses { clause.id == id }
      }
    }
  }

  if not @is_empty_draft() { fail Refusal.not_empty }
  arrived = with_ids(arrivals, @next_id)
  @clauses = numbered(rows_of(arrived.filter(clause => not clause.is_repealed)))
  @deleted.extend(arrived.filter(clause => clause.is_repealed))
  @next_id += arrivals.size
}

fn with_ids(arrivals: [Arrival], first: Id) -> List<Clause> {
  List.filled_by(arrivals.size, at => Clause {
    id: first + at,
    number: arrivals[at].number,
    is_repealed: arrivals[at].is_repealed,
  })
}

// Removes the clause at `at` and all that's under it. After adoption, they stay as repealed.
pub fn Outline.remove(edit self, at: Size) {
  require at < @clauses.size
  claim succeeds and is_removal(old self, self, at)
  claim @is_adopted == old @is_adopted and @next_id == old @next_id

  end = @end_of(at)
  if @is_adopted {
    for each_at in at..end { @clauses[each_at].is_repealed = true }
    return
  }

  remaining = numbered_without(@clauses, at, end)
  @deleted.extend(@clauses[at..end])
  @clauses = remaining
}

// Removes just the clause at `at`, whose words are to go to the sibling straight before it. The
// clauses that were under it go to that sibling too. After adoption, it stays as repealed.
pub fn Outline.join(edit self, at: Size) {
  require at < @clauses.size
  claim succeeds == (old self).can_join(at)
  claim if succeeds { is_join(old self, self, at) } else { identical(self, old self) }

  if @clauses[at].is_repealed { fail Refusal.repealed }
  above = @previous_sibling(at) else fail Refusal.nothing_above
  if @clauses[above].is_repealed { fail Refusal.above_repealed }
  if above + 1 < at { fail Refusal.above_is_parent }
  if @is_adopted {
    if @end_of(at) > at + 1 { fail Refusal.cannot_join }
    @clauses[at].is_repealed = true
    return
  }

  remaining = numbered_without(@clauses, at, at + 1)
  @deleted.push(@clauses[at])
  @clauses = remaining
}

fn numbered_without(clauses: [Clause], from: Size, to: Size) -> List<Clause> {
  var rows = rows_of(clauses)
  rows.remove_range(from, to)
  numbered(rows)
}

// Moves the clause at `at` with all that's under it, and returns its new position.
pub fn Outline.move(edit self, at: Size, place: Place) -> Size {
  require at < @clauses.size and place.from <= @clauses.size
  claim if succeeds { @clauses[result].id == (old @clauses)[at].id }
  claim has_every_id(old @clauses, @clauses)

  if @is_adopted { fail Refusal.cannot_move }
  end = @end_of(at)
  moved = at_level(@clauses[at..end], place.level)
  var others = copy @clauses
  others.remove_range(at, end)

  from = if place.from <= end { min(place.from, at) } else { place.from - moved.size }
  to = skip_deeper(others, from, place.level)
  rows = rows_of(others)
  @clauses = numbered(rows[..to].list() + moved + rows[to..].list())
  to
}

// What numbering needs to know about a clause.
data Row { id: Id, level: Level }

fn rows_of(clauses: [Clause]) -> List<Row> {
  clauses.map(clause => Row { id: clause.id, level: clause.number.level() })
}

// Gives a clause a new level. If that's a lower one, the clauses under it become paragraphs.
fn at_level(family: [Clause], level: Level) -> List<Row> {
  require not family.is_empty()
  claim if succeeds { result.size == family.size }
  claim if succeeds {
    every at in 0..family.size { result[at].id == family[at].id }
  }

  head = family[0].number
  is_lowered = level.depth > head.level().depth
  var rows = [Row { id: family[0].id, level }].list()
  for clause in family[1..] {
    if is_lowered and (level == :paragraph or clause.number.parent() != head) {
      fail Refusal.too_deep
    }

    rows.push(Row {
      id: clause.id,
      level: if is_lowered { :paragraph } else { clause.number.level() },
    })
  }

  rows
}

// Numbers a draft from 1, with no gaps.
fn numbered(rows: [Row]) -> List<Clause> {
  claim fails == (rows.size > 0 and rows[0].level != :section)
  claim if succeeds { result.size == rows.size and is_in_order(result) }
  claim if succeeds {
    every at in 0..rows.size { result[at].id == rows[at].id and not result[at].is_repealed }
  }

  claim if succeeds {
    every at in 0..rows.size { result[at].number.level() == rows[at].level }
  }

  if rows.first() is some(first) and first.level != :section { fail Refusal.no_section }

  var clauses = List<Clause>()
  for at, row in rows {
    invariant every done in 0..at {
      clauses[done].id == rows[done].id and not clauses[done].is_repealed
    }

    invariant every done in 0..at { clauses[done].number.level() == rows[done].level }

    previous = number_before(clauses, at)
    next = previous.with_part(row.level, previous.part(row.level).next_whole())
    clauses.push(Clause { id: row.id, number: next })
  }

  clauses
}
