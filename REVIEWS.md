# Reviews

## 2027-01-08, at d02e55f

### What was tried
Everything was run in the built program, at the keys.
- About 50 ways of wording a reference, each followed through a renumbering.
- 500 random sessions of joins, moves, insertions and deletions. Each then reworded every clause and reopened the folder. No edit was refused, no reference changed its clauses, and nothing panicked.
- Undo and redo around joins, adoption and bringing in. Esc at a question, pasting, control keys, clicks, and screens down to 1 by 1.
- A bylaws.json that's empty, cut short, linked, or replaced while open. A removed folder, and a second editor through a link. Text files with a byte-order mark, UTF-16, headings or the same clauses twice.
- Insertions among 5,000 clauses.

No bug was found in joining, numbering or saving. All four are in how references are read or rewritten.

### Bugs, worst first
Each starts from this draft, with the given words in 3(2). They do the same whether they're typed or brought in with `D`. Nothing is flagged at any point.

    1. Name
    2. Notice
    (1) By post.
    (2) By hand.
    3. Meetings
    (1) Monthly.
    (2) WORDS

"Add a section" means Home, `i`, `New`, Enter. "Add a subsection" means selecting "(1) Monthly." and pressing `i`, `Quorum.`, Enter.

**1. A short number that the words give to another section is attached to the citing section.**
- Words: `Notice is given under subsection (1) or subsection (2) of section 2.` Add a section.
- Right: "subsection (1) or subsection (2) of section 3", or the same meaning written plainly, or a flag on the (1). The clerk cited the two ways of giving notice, and by rule 1 a renumbering mustn't change that.
- Did: references.txt has "3(2) refers to 3(1), 2(2)" from the start. The clause becomes "Notice is given under subsection (1) or subsection 3(2)." The words "of section 2" are gone, so the text now cites "Monthly." for any reader. Add a subsection, and it's "subsection (2) or subsection 3(2)". The highlight gives no warning, since both numbers are meant to be followed.
- These are attached to 3(1) too, and go wrong when a subsection is added:

| Words | Become |
|-|-|
| `Section 2 subsection (1) applies.` | Section 2 subsection (2) applies. |
| `Subsection (1) in section 2 applies.` | Subsection (2) in section 2 applies. |
| `Subsection (1) of s. 2 applies.` | Subsection (2) of s. 2 applies. |

None of these is among the wordings that NOTES.md says get one reading, and the last three can be read only one way.

**2. "Of the immediately preceding section" isn't flagged, and follows the wrong section.**
- Words: `Subsection (1) of the immediately preceding section applies.` Add a subsection.
- Right: a flag on the (1). NOTES.md says that a short number is flagged if it's said to be of a clause "that isn't numbered", and "of the preceding section" is flagged.
- Did: attached it to 3(1), and changed it to "Subsection (2) of the immediately preceding section", though section 2 wasn't touched. "Of the last preceding section" does the same.

**3. Another Act's section is renumbered if the Act's name begins with "Bylaws".**
- Words: `Section 2 of the Bylaws Enforcement Act applies.` Add a section.
- Right: no change. NOTES.md says that "the Bylaws" and "the Bylaw" are ours "unless they begin a name", and "the Bylaw Enforcement Act" is left alone.
- Did: "Section 3 of the Bylaws Enforcement Act applies." So does "the By-laws Amendment Act 1990". The number is highlighted.

**4. A renumbering rewrites a clear reference into an unclear one.**
- Words: `Despite section 2, subsection (1) of section 3 applies.` Add a section.
- Right: words that still say whose (1) it is, such as "subsection (1) of section 4" or "subsection 4(1)". NOTES.md gives this very wording as one that's clear, and rule 8 says that a settled number stays settled through renumbering.
- Did: "Despite section 3, subsection (1) applies." That's a wording that README.md calls unclear, and a reader of the export can take it for 3(1). The stored reference is still right. Bringing the export back in gives "subsection [(1) unclear]".

### For the owner to decide
README.md or NOTES.md allows each of these, or an owner could fairly want it. Each was tried, and could hurt a clerk.

- **An export can wipe the clerk's original.** Put the only copy at town/bylaws.txt, open `town` and press `e` before anything has come in. The file is replaced by an empty one, with no question.
- **Two references can be rewritten as a range.** "The reference in section 1 to section 3 is void" becomes "The reference in sections 2 to 4 is void".
- **Some numbers go stale or change, with only the highlight as a warning.** After a section is added at the top, "sections 1 to and including 3" is "sections 2 to and including 3", "sections 1; 2; and 3" is "sections 2; 2; and 3", and "s. 2" stays. "Section 2, as amended, of the Fire Act", "sections 1 and 2, respectively, of the Fire Act" and "Fire Act, section 2" are renumbered as ours. In a file that's brought in, only flags are counted, so each highlight has to be checked by eye.
- **A range can come to cover more words with no question.** With "sections 2 to 3" cited, join 4 to 3, or move 4 under 2. The range then covers what was section 4, and its subsections.
- **A split can take clauses out of a reference.** With "subject to section 2" cited, split 2's opening words. Its paragraphs go to the new 3, and the screen says only that references stay with the first half.
- **After adoption, a join makes words that are still in force look repealed.** Join 3 to 2, and "See section 3" is exported as "See section 3 [repealed]". This is one of the open questions in NOTES.md.
- **A file can come in with the wrong clauses, unflagged.** A wrapped line "(2) of section 2, council meets" under a (1) becomes subsection (2). "PART 2 MEETINGS" or "2.1 Fees" straight after a clause becomes that clause's words. "[Repealed]." with a full stop, "[repealed]", or "[Repealed]" with a heading on the next line is a clause in force, so references to it aren't flagged. Taken as adopted, the numbers can't be put right.
- **Ctrl-C drops the words that are being typed,** and quits without asking.
- **Saying yes to many ranges is slow in the largest text.** With 5,000 clauses that each cite a range of 40 sections, as in test/large.py, a section that's inserted in the middle raises 195 questions. Each yes takes 1.7 s, which makes over five minutes in all. Near the top it takes 0.2 s, and among 1,000 clauses about 0.1 s.
