# Reviews

Bugs 1, 2, 4, 5 and 6 have been mended, and so has the export that wiped an original. README.md gives the other findings that can change a number or a meaning among its limits.

## 2027-01-08, at d02e55f

### What was tried
Everything was run in the built program, at the keys.
- About 50 ways of wording a reference, each followed through a renumbering.
- 500 random sessions of joins, moves, insertions and deletions. Each then reworded every clause and reopened the folder. No edit was refused, no reference changed its clauses, and nothing panicked.
- Undo and redo around joins, adoption and bringing in. Esc at a question, pasting, control keys, clicks, and screens down to 1 by 1.
- A bylaws.json that's empty, cut short, linked, or replaced while open. A removed folder, and a second editor through a link. Text files with a byte-order mark, UTF-16, headings or the same clauses twice.
- Insertions among 5,000 clauses.

No bug was found in joining, numbering or saving. All four are in how references are read or rewritten.

### Bugs, worst first
Each starts from this draft, with the given words in 3(2). They do the same whether they're typed or brought in with `D`. Nothing is flagged at any point.

    1. Name
    2. Notice
    (1) By post.
    (2) By hand.
    3. Meetings
    (1) Monthly.
    (2) WORDS

"Add a section" means Home, `i`, `New`, Enter. "Add a subsection" means selecting "(1) Monthly." and pressing `i`, `Quorum.`, Enter.

**1. A short number that the words give to another section is attached to the citing section.**
- Words: `Notice is given under subsection (1) or subsection (2) of section 2.` Add a section.
- Right: "subsection (1) or subsection (2) of section 3", or the same meaning written plainly, or a flag on the (1). The clerk cited the two ways of giving notice, and by rule 1 a renumbering mustn't change that.
- Did: references.txt has "3(2) refers to 3(1), 2(2)" from the start. The clause becomes "Notice is given under subsection (1) or subsection 3(2)." The words "of section 2" are gone, so the text now cites "Monthly." for any reader. Add a subsection, and it's "subsection (2) or subsection 3(2)". The highlight gives no warning, since both numbers are meant to be followed.
- These are attached to 3(1) too, and go wrong when a subsection is added:

| Words | Become |
|-|-|
| `Section 2 subsection (1) applies.` | Section 2 subsection (2) applies. |
| `Subsection (1) in section 2 applies.` | Subsection (2) in section 2 applies. |
| `Subsection (1) of s. 2 applies.` | Subsection (2) of s. 2 applies. |

None of these is among the wordings that NOTES.md says get one reading, and the last three can be read only one way.

**2. "Of the immediately preceding section" isn't flagged, and follows the wrong section.**
- Words: `Subsection (1) of the immediately preceding section applies.` Add a subsection.
- Right: a flag on the (1). NOTES.md says that a short number is flagged if it's said to be of a clause "that isn't numbered", and "of the preceding section" is flagged.
- Did: attached it to 3(1), and changed it to "Subsection (2) of the immediately preceding section", though section 2 wasn't touched. "Of the last preceding section" does the same.

**3. Another Act's section is renumbered if the Act's name begins with "Bylaws".**
- Words: `Section 2 of the Bylaws Enforcement Act applies.` Add a section.
- Right: no change. NOTES.md says that "the Bylaws" and "the Bylaw" are ours "unless they begin a name", and "the Bylaw Enforcement Act" is left alone.
- Did: "Section 3 of the Bylaws Enforcement Act applies." So does "the By-laws Amendment Act 1990". The number is highlighted.

**4. A renumbering rewrites a clear reference into an unclear one.**
- Words: `Despite section 2, subsection (1) of section 3 applies.` Add a section.
- Right: words that still say whose (1) it is, such as "subsection (1) of section 4" or "subsection 4(1)". NOTES.md gives this very wording as one that's clear, and rule 8 says that a settled number stays settled through renumbering.
- Did: "Despite section 3, subsection (1) applies." That's a wording that README.md calls unclear, and a reader of the export can take it for 3(1). The stored reference is still right. Bringing the export back in gives "subsection [(1) unclear]".

### For the owner to decide
README.md or NOTES.md allows each of these, or an owner could fairly want it. Each was tried, and could hurt a clerk.

- **An export can wipe the clerk's original.** Put the only copy at town/bylaws.txt, open `town` and press `e` before anything has come in. The file is replaced by an empty one, with no question.
- **Two references can be rewritten as a range.** "The reference in section 1 to section 3 is void" becomes "The reference in sections 2 to 4 is void".
- **Some numbers go stale or change, with only the highlight as a warning.** After a section is added at the top, "sections 1 to and including 3" is "sections 2 to and including 3", "sections 1; 2; and 3" is "sections 2; 2; and 3", and "s. 2" stays. "Section 2, as amended, of the Fire Act", "sections 1 and 2, respectively, of the Fire Act" and "Fire Act, section 2" are renumbered as ours. In a file that's brought in, only flags are counted, so each highlight has to be checked by eye.
- **A range can come to cover more words with no question.** With "sections 2 to 3" cited, join 4 to 3, or move 4 under 2. The range then covers what was section 4, and its subsections.
- **A split can take clauses out of a reference.** With "subject to section 2" cited, split 2's opening words. Its paragraphs go to the new 3, and the screen says only that references stay with the first half.
- **After adoption, a join makes words that are still in force look repealed.** Join 3 to 2, and "See section 3" is exported as "See section 3 [repealed]". This is one of the open questions in NOTES.md.
- **A file can come in with the wrong clauses, unflagged.** A wrapped line "(2) of section 2, council meets" under a (1) becomes subsection (2). "PART 2 MEETINGS" or "2.1 Fees" straight after a clause becomes that clause's words. "[Repealed]." with a full stop, "[repealed]", or "[Repealed]" with a heading on the next line is a clause in force, so references to it aren't flagged. Taken as adopted, the numbers can't be put right.
- **Ctrl-C drops the words that are being typed,** and quits without asking.
- **Saying yes to many ranges is slow in the largest text.** With 5,000 clauses that each cite a range of 40 sections, as in test/large.py, a section that's inserted in the middle raises 195 questions. Each yes takes 1.7 s, which makes over five minutes in all. Near the top it takes 0.2 s, and among 1,000 clauses about 0.1 s.

## 2027-01-08, second review, at b2e03e0

### What was tried
This looked where the review above didn't, again in the built program. Its four bugs haven't been mended, so the numbers here go on from 5.
- Over 1,000 random sessions with splits, changes of level, adoption and repeal, on clauses with chains, headings and "of this section". Each then reworded every clause and brought its export back in. Nothing panicked, and no edit was refused.
- 75 folders that three earlier versions saved, each opened and reworded. All kept their references.
- Ctrl-Z and `fg` while typing, a second editor meanwhile, a resize, Tab, arrow keys at a question, and dialogs taller than the screen.
- Numbers before 1 and after (z), huge numbers, invisible characters, file permissions, a paste of 1 MB, and 20,000 clauses.
- About 30 more wordings, followed through moves as well as insertions.

No bug was found in numbering, splitting or saving. These three are in how a short number's owner is read or rewritten.

### Bugs, worst first
Each starts from this draft, with the given words in 3(2). They do the same whether they're typed or brought in with `D`. Nothing is flagged unless that's said.

    1. Name
    2. Notice
    (a) By post.
    (b) By hand.
    3. Meetings
    (1) Monthly.
    (2) WORDS
    (a) in May
    (b) in June
    4. Fees
    (1) Dogs.
    (2) Cats.

"Add a section" and "add a subsection" are as above. "Move it" means selecting 3(2) and pressing `m`, End, Enter, which makes it 4(3).

**5. The number in "of this section 3" isn't followed, and a move leaves it stranded.**
- Words: `Subsection (1) of this section 3 applies.` Add a section.
- Right: "Subsection (1) of this section 4", or the same written plainly. The spec says that references are kept right, and "Nothing in this section 3" does become "this section 4". NOTES.md doesn't list this among the wordings that aren't followed.
- Did: the clause is now 4(2), and still says "of this section 3", which is Notice. The only warning is that the highlight stops before the 3.
- Move it instead, and it becomes "Subsection 3(1) 3 applies."
- `Paragraph (a) of this subsection (2) applies.` goes stale too. Add a subsection, and the clause is (3) and still says (2), which is "Monthly."

**6. "Paragraph (a) of subsection 2" is attached to section 2's paragraph.**
- Words: `Paragraph (a) of subsection 2 applies.` Add a section.
- Right: a flag. NOTES.md says that "subsection 2" is flagged, since it could mean section 2 or subsection (2), and by itself it is. The clerk most likely means "in May".
- Did: references.txt has "3(2) refers to 2(a)" from the start, which is "By post." The clause becomes "Paragraph 3(a) applies.", so the clerk's words are gone and any reader is sent to the wrong clause. The highlight gives no warning.
- `Paragraph (a) of subsection 2 of section 3 applies.` can be read only one way, and becomes "Paragraph 3(a) of section 4 applies."
- Where there's no 2(a), it's flagged, but as "Paragraph [2(a) not found]". That drops the word "subsection", even from a file that's taken as adopted.

**7. "Of this section" stays after a move has made it false.**
- Words: `Subsection (1) (Frequency) of this section applies.` Move it.
- Right: "Subsection 3(1) (Frequency) applies.", or a flag. NOTES.md says that those words stay after a rewritten short number "while it's true".
- Did: 4(3) reads "Subsection 3(1) (Frequency) of this section applies.", though section 4 has a (1) of its own. The stored reference is still right.
- "Inclusive" in place of the heading does the same. So does `Subsection 3(1) of this section applies.`, which is left as it is.

### More wordings for bug 1
Whoever mends it should try these too. Each short number is attached to the citing clause's own, and changes when that's renumbered.
- `Subsection (1) of each of sections 2 and 4 applies.` NOTES.md says that one that's "of several clauses" is flagged.
- `Paragraph (a) of the definition of "notice" in section 2 applies.`
- `Section 4, and subsection (1) thereof, applies.`

### For the owner to decide
Each was tried, and could hurt a clerk.

- **A no to a range can leave words that still seem to include the clause.** With "sections 2 to 3 inclusive", insert a new 3 and say no. It reads "sections 2 and 4 inclusive". A gap is also always written with "and", so "section 2 or 3 to 5" becomes "section 2 or 3 and 5 to 6".
- **A change of level can make a list misleading.** Make the (2) of "Subsection (1) or (2)" a section, and it reads "Section (1) or 2", which a reader can take for section 1.
- **After adoption, an insertion ends undo for all that came before it.** Repeal the wrong clause and then add one, and the editor can neither bring back nor show the repealed words. A join that's made after adoption repeals a number too, but `j` doesn't ask first as `d` does.
- **More numbers change or go stale, with only the highlight as a warning.** "Section 2 of the principal Act", "section 2 of this Schedule", "a cross-section 2 metres wide" and the 1 in "clause 1 of section 4" are renumbered as our sections. The 3 in "section 2 or 3 other than" is taken for a quantity, and stays.
- **A file whose lines end in CR alone comes in as one clause,** with no refusal. Taken as adopted, that can't be undone.
- **An export writes through a link.** If bylaws.txt is a symbolic link, `e` replaces the file that it points to, even if that's bylaws.json.
- **Smaller things.** A rewritten reference loses its capitals, as in "SUBJECT TO Sections 3 and 4". A split just before the backslash in `section 1\ and` leaves the backslash showing in the export.
