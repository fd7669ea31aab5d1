# Notes

## Open questions about the spec
None.

## Rules that must always hold
1. A reference names the clause that I attached it to, whatever I add, split, join or move.
2. If that clause is gone, the reference is flagged. It never slides onto another clause.
3. An adopted number never changes, and is never given to another clause.
4. No two clauses have the same number, and the numbers run in order.
5. A cited range takes in a new clause only if I was asked and said yes.
6. What I've finished typing is saved, or I'm told that it isn't.
7. The editor never knowingly saves or exports over bylaws that it hasn't read.
8. An unclear number, in any of the wordings that README.md lists, stays flagged and unattached until I settle it. Once settled, it stays so through renumbering, rewording elsewhere in the clause and reopening.
9. A text file comes in whole or not at all, and is only read. Taken as adopted, every clause has the file's number and words, apart from spacing, backslashes, flags and a reference that has to be written plainly.
10. Each reference that's brought in names the clause that had that number in the file, or is flagged.
11. A join loses none of my words, and keeps them in their reading order.
12. A join is made whole or not at all.
13. The editor never rewrites a clear reference into a wording that it would flag as unclear.
14. An export never replaces the file that I brought in.

## Other rules
**Numbers**
- Insertions are numbered as in UK statutes: 4B after 4A, 4AA between 4A and 4B, 4ZA between 4 and 4A, A1 before 1, (aa) between (a) and (b), and (za) before (a). After 4Y comes 4YA, and after (z) comes (z1).
- A number that's given after adoption is frozen at once. A new 4A can be repealed, but not undone or deleted.
- An adopted clause can't move, since its number would change. Repeal it, and insert its words at the new place.
- The next whole number follows the last adopted section: 5 after 4. It's 4A only when there's a 5 already.
- There are three levels. A paragraph may stand directly under a section, ahead of any subsections.
- A clause that's moved with `i` takes the level of the one that it's put above.
- When a clause is moved down a level, those under it become paragraphs. The move is refused if any would have to go lower.

**Splitting and removing**
- References to a clause that's split stay with its first half. The clauses under it go to the second half, which keeps the reading order, so "subject to section 4" may stop covering them. After adoption, a clause that has others under it can't be split.
- Deleting or repealing a clause takes all that's under it. A repealed clause can't be edited or added to, and its own references no longer count.
- An adopted clause may be reworded.

**Joining**
- After adoption, the selected clause leaves a repealed marker under its number. The join is refused if that clause has any under it, even repealed ones.
- A reference to a joined clause doesn't follow its words. If 3 is joined to 2, "section 3" becomes "section [3 deleted]", and "sections 2 to 4" becomes "sections 2 to 3 and [3 deleted]".
- A join doesn't read the words afresh. Each reference, flag and plain number stays what it was, so "see section" joined to "4 applies" isn't followed, and "section 2" joined to "of the Fire Act" still is. The editor offers them with the backslash that says so.
- A repealed clause can't be joined, or joined to, and isn't passed over to reach the one above it. A repealed marker counts as standing under its parent.
- A join asks no question about a range, since what it adds to a member is part of that member. If it flags any references, the screen says so.

**References**
- Numbers are read as they stand on the screen, where a new clause has already taken its place.
- A flag is never attached by itself, even if a clause gets that number later. That includes a reference to a clause that isn't written yet.
- The nouns are section, subsection, sub-section, paragraph and clause. An abbreviation such as "s. 4" isn't followed, and "above" and "below" are plain words.
- A reference is to another text if it's followed by "of that" or "of those" (unless that makes a short number unclear), or by "of", "of the" or "of the said" and a capital or a digit, which may be in quotes. "The Bylaws" and "the Bylaw" are ours, unless they begin a name such as "the Bylaws Act" or "the Bylaw Enforcement Act". A heading in brackets, or "inclusive", may stand before the "of".
- A list's numbers are joined by commas, "and", "or", "nor", "and/or" or "&". Each may be followed by "inclusive", or by a heading in brackets that has no figures in it.
- After a comma, a number with a bracketed part belongs to the list, as in "section 2(1), 2(2)" and "section 2(1), (2)". If the last one becomes a whole section, its comma is written as "and" where it would otherwise end the list.
- A later number in a list is taken as a quantity if a word such as "days" or "members" follows it, as in "section 4 and 30 days' notice", unless a plural list is still unfinished, as in "sections 4 and 5 members may", or it ends a range after a plural noun. One that's part of 5%, 2/3, 7:30, 1,000, 7-day or 1 June is always a quantity.
- "Subsection (1) (Fees) of this section 4", in another section, has its (1) flagged as not found.
- "Subsection 2" is flagged, since it could mean section 2 or subsection (2).
- A short number is flagged if it's said to be of several clauses, as in "subsection (1) of sections 4 and 5", or of one that isn't numbered, as in "of the preceding section", or if a heading parts it from its section. Write 4(1) instead.
- A number with letters or figures run on to it, such as 4.2 or 4(2)a, is flagged.
- If a new number would make the words around it read differently, the editor offers them with a backslash, as in `section 3 and 5\ members`. If they still wouldn't read back as the same clauses, it refuses to edit them.
- A backslash before any number is hidden, so one that's meant to show, as in a file's path, has to be typed twice.
- The clerk's wording is kept while it's right. Otherwise it's rewritten plainly, so "subsection (2) of section 4" may become "subsection 5(2)".
- Where the plain wording would be unclear, the number is written in full, as in "Despite section 3, subsection 4(1)". If it would still run into another text's, "of these bylaws" is added. Words that are clear only by a backslash, a join or an earlier version's reading get neither.
- "Of this section" or "of this subsection" stays after a rewritten short number, while it's true of all the reference's clauses, unless the list now begins with a flag. A number after it is kept up to date, and goes when those words go.
- What follows "of this section" is plain words if it's a quantity, a heading or a lettered item, as in "of this section 3 members may".

**Words that read two ways**
- README.md gives the wordings that are flagged as unclear. The others get one reading, and the highlight is the only warning:
  - These are followed as ours: the 2 in "section 3 or 2 thirds" and "under this section 2 members may", the 5 in "section 3 and 5 or 7 days", and both the 5 and the 7 in "sections 2 and 3 and 5 to 7 days".
  - These aren't followed: "section 2 of the Annual Meeting", the 6 in "sections 2 to 4 and 6 members may", and what's after the comma in "sections 1 and 2, 4 to 6".
  - The (1) is the citing section's in "section 2(2), subsection (1)" and "section 2 of the Fire Act, subsection (1)".
  - "Section 4 (aa)" is section 4, since the bracket could be a word. "Between sections 2 and 5" isn't a range.
- An unclear range gets one flag, as in [2 to 4 unclear]. In a chain such as "subsection (1) of section 2", each number gets its own.
- A short number that's "of this section" or "of this subsection" isn't unclear, unless a wrong number follows, and another text's name doesn't reach back past it. Nor does a comma make one unclear if it names its section, as in "section 2, subsection (1) of section 3".
- Levels go by the numbers and not the nouns. Before a comma or a space, a list's is that of its last number. In a list with a later short number, (1)(a) is at the level of both (2) and (b).
- A heading or "inclusive" doesn't part a reference from what comes straight after it.
- The words after a list's last short number make all its short numbers unclear, as in "subsections (1) and (2) thereof", unless it has a full number in it. A chain's short numbers count as other short numbers, so both (a) and (1) are unclear in "paragraph (a) of subsection (1) or paragraph (b) of subsection (2) of section 2".
- "s. 2", "ss. 2" and a reference with a backslash before it count as numbered clauses. A decimal point isn't a full stop. "Of this section" doesn't count wherever it stands, so "subsection (1) of any breach of this section" is clear.
- A short number that follows an unclear one in a list is unclear too.
- A backslash alone doesn't attach an unclear flag. Its number has to be typed again, since it may have been renumbered.
- Words that were saved with one reading keep it, and the editor offers them with the backslash that says so. A saved "paragraph (a) of subsection 2" is offered as "paragraph 2(a)".

**Ranges**
- A range's ends have to be siblings, in order. Any other is flagged as not found, and so is one with a heading between its ends.
- The ends may be linked by "to", "through", "through to", "thru", "up to and including" or any dash. "Section 2 to section 5" is a range too, and is rewritten as "sections 3 to 6".
- A member that moves away is still cited, and one that's deleted or repealed is flagged.
- The question is also asked when a clause is moved into a range, and when any member is split. It isn't asked for a clause that's added under a member, since that's part of the member.
- Rewording a clause attaches its references afresh as they read, so a range with a gap becomes separate parts. "Sections 1 and 3 to 4" then has a lone section 1, and splitting that asks no question.

**Bringing in a text file**
- The path is taken as it's typed, from the folder that the editor was started in. It has to name an ordinary file, and not a pipe or a device. A file that the folder's bylaws.txt or references.txt is linked to counts as that file.
- Only LF and CR LF end a line. A line of nothing but white space is blank.
- What isn't spelled as the editor spells a label is words, such as `4a.`, `4.1` or `(1)(a)`. So is a second label on a line that isn't at a lower level, as in `(a) (b)`.
- A number is skipped if the one that it's counted on from is missing: 4 for 5, 4A or 4ZA, and 4A for 4B or 4AA. Nothing has to come before 1, A1, (a) or (za). 1ZA with no 1A isn't a skip, and a later insertion can be given that 1A.
- A repealed marker has a capital R and nothing after its bracket. It may wrap, or have brackets inside it, and its references don't count.
- A note such as [repealed] is worked out afresh inside a reference too, so "sections 3 [repealed] and 4" follows both. After a reference that names no repealed clause, it's ordinary words.
- A reference that comes in with a flag keeps the file's words around it, until it's renumbered or its clause is reworded.
- Among the references that come in written plainly, "subsections (9) and (1) of section 2" becomes "subsections [2(9) not found] and 2(1)". In a subsection of section 2, "paragraph (a) (Fees) of this section" has its (a) written as 2(a).
- In a draft, a dropped clause is flagged by the number that it had in the file.
- A clause can come in with no words, but can't be typed or edited to have none.

**Reading**
- A tall clause is shown from its start each time it's selected. Its pages overlap by a row, and its number stays in the margin.

**Saving**
- Only one editor can have a folder open, unless the folder itself has been replaced.
- Words that are still being typed, or that wait on a question, aren't saved. Undo lasts for one session.
- If a save fails, the screen says so, it's tried again every two seconds, and exports are refused. If it still fails at the end, the file's contents are printed and the exit code is 1.
