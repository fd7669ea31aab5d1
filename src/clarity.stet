// Keeps a renumbering from turning clear words into a wording that would be flagged as unclear.
//
// A reference is spoiled if it's unclear as it's now written, and wasn't as it was typed. One that
// would be unclear as it was typed is left alone, since it has its reading from a backslash, a join
// or an earlier version.
import ./backslash
import ./number { Number }
import ./old_saves
import ./outline { Outline }
import ./phrase
import ./reading/this_clause { this_clause_ending }
import ./wording { Piece }

// The pieces of the clause that's numbered `here`, and the text of each before any rewriting.
data Original { pieces: [Piece], texts: List<Text>, here: Number }

// Takes the text of each piece, and has each spoiled reference say more. It's written in full, and
// gets "of these bylaws" if that isn't enough.
pub fn kept_clear(
  pieces: [Piece],
  take texts: List<Text>,
  here: Number,
  outline: Outline,
) -> List<Text> {
  as_typed = List.filled_by(texts.size, at => {
    :citation(cited) = pieces[at] else return copy texts[at]
    without_own_number(cited.typed() else old_saves.nearest_to_typed(cited, texts[at]))
  })

  if texts == as_typed { return texts }

  // Even a full number is unclear if it runs into another text's. Mending the last one of a list
  // mends those before it.
  original = Original { pieces, texts: as_typed, here }
  var end = texts.size - 1
  loop {
    (in_full, still_spoiled) = original.with_spoiled_in_full(texts, outline)
    end = still_spoiled.filter(at => at < end).max() else return in_full
    texts[end] = in_full[end]
    texts[end + 1] = " of these bylaws{texts[end + 1].trim_prefix("\\")}"
  }
}

// The number in "of this section 3" was only right where it was typed, and would be unclear here.
fn without_own_number(take typed: Text) -> Text {
  if this_clause_ending(typed) is some(this) { typed.truncate(this.noun_end) }
  typed
}

// Also returns the references that this doesn't mend. A full number may take the words after it
// into its list, and so spoil another.
fn Original.with_spoiled_in_full(self, texts: [Text], outline: Outline) -> (List<Text>, List<Int>) {
  var in_full = texts.list(), done = Set<Int>()
  loop {
    spoiled = @spoiled_in(in_full)
    if spoiled.all(at => done.has(at)) { return (in_full, spoiled) }
    done.extend(spoiled)
    for at in spoiled {
      if @pieces[at] is :citation(cited) { in_full[at] = cited.text_in_full(@here, outline) }
    }
  }
}

// A reference that was spoiled before a join has to stay so, or the join would change its words. So
// the texts are also read in parts, wherever there could have been one.
fn Original.spoiled_in(self, texts: [Text]) -> List<Int> {
  var spoiled = @newly_unclear(texts, @texts)
  if @pieces.any(piece => piece.could_be_join()) {
    spoiled.add_all(
      @newly_unclear(@parted_at_possible_joins(texts), @parted_at_possible_joins(@texts))
    )
  }

  spoiled.keys()
}

// No words change the reading of those beyond a semicolon.
fn Original.parted_at_possible_joins(self, texts: [Text]) -> List<Text> {
  List.filled_by(texts.size, at => if @pieces[at].could_be_join() { "; " } else { texts[at] })
}

fn Original.newly_unclear(self, now: [Text], before: [Text]) -> Set<Int> {
  unclear = @unclear_in(now)
  if unclear.is_empty() { unclear } else { unclear.difference(@unclear_in(before)) }
}

// The references that would gain an unclear flag if these texts were exported and brought in again.
fn Original.unclear_in(self, texts: [Text]) -> Set<Int> {
  var shown = "", ends = List<Size>()
  for text in backslash.hidden_in_pieces(@pieces, texts) {
    shown.add(text)
    ends.push(shown.size)
  }

  var counts = Map<Int, Int>()
  for (from, to) in phrase.find_unclear(shown, @here) {
    // Two references may have come to read as one range, which is mended after the second.
    reached = @pieces[..ends.partition_point(end => end < to) + 1]
    at = reached.find_last_where(piece => piece is :citation(_)) else continue
    if ends[at] > from { counts.increment(at) }
  }

  Set.of(counts.filter_map((at, count) => {
    if @pieces[at] is :citation(cited) and count > cited.unclear_count() { at } else { none }
  }))
}
