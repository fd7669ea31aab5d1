# Notes

## Open questions about the spec
None.

## Rules that must always hold
1. A reference names the clause that I attached it to, or that had its number in the file that I brought in, whatever I add, split, join or move. If there's no such clause, or it's gone, the reference is flagged. It never slides onto another clause.
2. No two clauses have the same number, and the numbers run in order.
3. An adopted number never changes, and is never given to another clause.
4. A cited range takes in a new clause only if I was asked and said yes.
5. An unclear number, in any of the wordings that README.md lists, stays flagged and unattached until I settle it. Once settled, it stays so through renumbering, rewording elsewhere in the clause and reopening. Nor does the editor ever rewrite a clear reference into such a wording.
6. A join is made whole or not at all. It loses none of my words, and keeps them in their reading order.
7. A text file comes in whole or not at all. Taken as adopted, every clause has the file's number and words, apart from spacing, backslashes, flags and a reference that has to be written plainly.
8. The file that I bring in is only read, and an export never replaces it.
9. What I've finished typing is saved, or I'm told that it isn't.
10. The editor never knowingly saves or exports over bylaws that it hasn't read.

## Other rules
**Numbers**
- Insertions are numbered as in UK statutes: 4B after 4A, 4AA between 4A and 4B, 4ZA between 4 and 4A, A1 before 1, (aa) between (a) and (b), and (za) before (a). After 4Y comes 4YA, and after (z) comes (z1). After the last adopted section comes the next whole number.
- A number that's given after adoption is frozen at once. A new 4A can be repealed, but not undone or deleted.
- There are three levels. A paragraph may stand directly under a section, ahead of any subsections.

**Changing clauses**
- A clause that's moved with `i` takes the level of the one that it's put above. When one is moved down a level, those under it become paragraphs, and the move is refused if any would have to go lower.
- An adopted clause can be reworded, but not moved. It can't be split if it has others under it.
- A repealed clause can't be edited, added to, joined or joined to, and its own references no longer count. A join doesn't pass over it, and it counts as standing under its parent.
- A join puts one space between the two clauses' words, if both have any. If it flags any references, the screen says so.
- A clause can come in from a file with no words, but can't be typed or edited to have none.

**Reading references**
- Numbers are read as they stand on the screen, where a new clause has already taken its place.
- The nouns are section, subsection, sub-section, paragraph and clause.
- A reference is to another text if it's followed by "of that" or "of those" (unless that makes a short number unclear), or by "of", "of the" or "of the said" and a capital or a digit, which may be in quotes. "The Bylaws" and "the Bylaw" are ours, unless they begin a name such as "the Bylaws Act" or "the Bylaw Enforcement Act".
- A list's numbers are joined by commas, "and", "or", "nor", "and/or" or "&". Each may be followed by "inclusive", or by a heading in brackets that has no figures in it. Neither parts a reference from an "of", or from whatever else comes straight after it.
- After a comma, a number with a bracketed part belongs to the list, as in "section 2(1), 2(2)" and "section 2(1), (2)".
- A later number in a list is a quantity if a word such as "days" or "members" follows it, unless a plural list is still unfinished, as in "sections 4 and 5 members may", or it ends a range after a plural noun. One that's part of 5%, 2/3, 7:30, 1,000, 7-day or 1 June is always a quantity.
- What follows "of this section" is plain words if it's a quantity, a heading or a lettered item.
- A range's ends may be linked by "to", "through", "through to", "thru", "up to and including" or any dash.
- A backslash before any number is hidden, so one that's meant to show, as in a file's path, has to be typed twice.

**Flags**
- A flag is never attached by itself, even if a clause gets that number later or a backslash is added. Its number has to be typed again.
- These are flagged as not found:
  - "Subsection 2", and a number with letters or figures run on to it, such as 4.2 or 4(2)a.
  - A range whose ends aren't siblings in order, or have a heading between them.
  - A short number that's of several clauses, as in "subsection (1) of sections 4 and 5", or of one that isn't numbered, as in "of the preceding section". With "sub-section" there, it's flagged as unclear.
  - A short number that a heading parts from its numbered section, or from a wrong "of this section 4".
- An unclear range gets one flag, as in [2 to 4 unclear]. In a chain such as "subsection (1) of section 2", each number gets its own.
- A short number that follows an unclear one in a list is unclear too. The words after a list's last short number make all its short numbers unclear, as in "subsections (1) and (2) thereof", unless it has a full number in it.
- A comma doesn't make a short number unclear if it names its section, as in "section 2, subsection (1) of section 3".
- A short number that's "of this section" or "of this subsection" isn't unclear, unless a wrong number follows. Another text's name doesn't reach back past those words, and their noun doesn't count wherever they stand, so "subsection (1) of any breach of this section" is clear.
- In the unclear wordings, levels go by the numbers and not the nouns. Before a comma or a space, a list's is that of its last number. In a list with a later short number, (1)(a) is at the level of both (2) and (b), and a chain's short numbers count as short numbers.
- There, "s. 2", "ss. 2" and a reference with a backslash before it count as numbered clauses, and a decimal point isn't a full stop.

**Rewriting references**
- The clerk's wording is kept while it's right. Otherwise it's rewritten plainly, so "subsection (2) of section 4" may become "subsection 5(2)".
- "Of this section" or "of this subsection" stays after a rewritten short number, while it's true of all the reference's clauses, unless the list now begins with a flag. A number after it is kept up to date, and goes when those words go.
- If a list's last number becomes a whole section, its comma is written as "and" where it would otherwise end the list.
- A range's member that moves away is still cited, and one that's gone is flagged. If 3 is joined to 2, "sections 2 to 4" becomes "sections 2 to 3 and [3 deleted]".
- Words are offered for editing with the backslashes that keep their reading, as in `section 3 and 5\ members`, whether a new number, a join or an earlier version calls for them. A saved "paragraph (a) of subsection 2" is offered as "paragraph 2(a)".

**Bringing in a text file**
- The path is taken as it's typed, from the folder that the editor was started in, and has to name an ordinary file. The folder's bylaws.txt and references.txt are refused by any path or link.
- A line may open with several labels, each at a lower level. What isn't spelled as the editor spells a label is words, such as `4a.`, `4.1` or `(1)(a)`, and so is the (b) in `(a) (b)`. A line of nothing but white space is blank.
- A file is refused at its first problem. It may be unreadable, not UTF-8 or without a clause. Or it may have unlabelled words at the start or after a blank line, a subsection or paragraph before any section, a number that's repeated, out of order or skipped, or a clause in force under a repealed one.
- A number is skipped if the one that it's counted on from is missing: 4 for 5, 4A or 4ZA, and 4A for 4B or 4AA. Nothing has to come before 1, A1, (a) or (za).
- A clause is repealed if it's just one square bracket that begins "Repealed". That may wrap, or have brackets inside it.
- A range takes in all that the file has between its ends.
- An export's flags stay flagged. Its [repealed] notes are worked out afresh, even inside a reference, so "sections 3 [repealed] and 4" follows both. After a reference that names no repealed clause, such a note is ordinary words.
- A reference that comes in with a flag keeps the file's words around it, until it's renumbered or its clause is reworded. It's written plainly if those words wouldn't read back as the same reference, so "subsections (9) and (1) of section 2" becomes "subsections [2(9) not found] and 2(1)". Likewise, in a subsection of section 2, "paragraph (a) (Fees) of this section" has its (a) written as 2(a).
- The file is shown with its counts of clauses and of flagged clauses, and nothing is saved until it's taken. In a draft, a dropped clause is flagged by the number that it had in the file, and one undo takes the whole file back.

**The screen and saving**
- A tall clause is shown from its start each time it's selected. Its pages overlap by a row, and its number stays in the margin.
- Words that are still being typed, or that wait on a question, aren't saved. Undo lasts for one session.
- bylaws.json isn't watched, so a change to it is noticed only at the next save or export. Only its contents count: an identical copy is no change, and a missing file is written again at the next save.
- Only one editor can have a folder open. If the whole folder is replaced, the lock stays with the old one, as does an editor that was started inside it. A second editor can then open the new one, and each still refuses to save over the other's work.
