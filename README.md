# Bylaws with living references

This is a terminal editor for a council clerk who drafts bylaws in sections, subsections and paragraphs. It recognizes phrases such as "subject to section 4(2)", and keeps them right as clauses are added, split, joined and moved. Once the text is adopted its numbers freeze, so an insertion becomes 4A and a removed clause leaves a repealed marker.

## A first try
Build the editor, and give it a folder to keep the bylaws in. It makes the folder if that's missing, and saves each finished change there at once.

    stet build
    tmp/main town

1. Press `s`, type `Meetings are monthly.` and press Enter.
2. Press `s`, type `Despite section 1, none is held in August.` and press Enter.
3. Press Up and `i`, type `Name` and press Enter. The reference now reads "section 2".
4. Press `A` and `y` to adopt. Press `s`, type `Seal` and press Enter. It's numbered 1A.
5. Press `e` to export, and `q` to quit.

Now town/references.txt lists which clauses refer to which, and town/bylaws.txt has the text:

    1. Name

    1A. Seal

    2. Meetings are monthly.

    3. Despite section 2, none is held in August.

## What's proved, and what's only tested
The rules for numbers and stored references are proved, but reading your words is only tested. So a reference can be attached to a clause that you didn't mean, as [the last part](#what-can-go-wrong-with-no-flag) shows. Each rule below is proved of the step that carries it out. That a key runs the right step, that your words are all kept, and that the screen and the exports show what's stored are only tested.

- **Numbers.** No two clauses have the same number, and the numbers run in order. After adoption, nothing that you do changes a number, drops it or gives it to another clause. For undo and redo, that's checked on every call.
- **References.** Once a full number has been read, it's attached to the clause that has it, and is flagged if none does. Inserting, moving, deleting, repealing and adopting don't change which clauses a reference names. The numbers that are worked out to show it cover just those clauses, and it counts as flagged if one of them is deleted or repealed. Writing those numbers into your sentence, and keeping it clear, are only tested.
- **Ranges.** You're asked when a clause is added or moved between a range's clauses at their level, or when one of them is split, unless the reference already names it or stands in a repealed clause. A range gains a clause only if you press `y`, or retype the clause that cites it.
- **Removing.** Deleting or repealing takes the selected clause and those under it, and no other. Inserting, splitting and moving lose no clause. That the others keep their order and levels in a draft, and that undo and redo restore the right text, are only tested.
- **Joining.** A join keeps all the words and references of both clauses in order, and removes just the selected clause. A join that's refused changes nothing.
- **Bringing in a file.** The clauses that were read come in all together or not at all, and only into empty bylaws. As adopted, they keep the file's numbers, and references are always looked up by those. Finding the clauses in the file, and a draft's order and levels, are only tested.
- **Saving.** A change counts as saved only once a write has succeeded. Nothing is exported while a change is unsaved, or while there are no clauses. Nothing is saved or exported until the check for someone else's changes has passed, and no file is shown to you until the check that an export wouldn't replace it has. Those two checks, the lock on the folder and reading the saved text back are only tested.

Two more rules are checked as the editor runs. A clause is offered for editing only if its words read back as the same references, and otherwise the edit is refused. A saved file is refused if its numbers are out of order, or if a clause or its words are missing.

The tests play random sessions at the keys, and have a separate reader check every reference after each step. They also try sentences whose meaning is known, a second editor, a failing disk, a power cut and bylaws of 5,000 clauses. To check it all, run `stet prove --thorough` and `stet test --thorough --scripts`.

## Keys
| Key | What it does |
|-|-|
| Up, Down, Page Up, Page Down, Home, End | Select a clause. The page keys first scroll through one that's too tall to show |
| `s`, `u`, `p` | Add a section, a subsection or a paragraph below it |
| `i` | Insert a clause above it, at its level |
| Enter | Edit its words. Then Enter finishes, Esc cancels, and Ctrl-X splits the clause at the cursor |
| `j` | Join it to the one above |
| `m` | Pick it up, with all that's under it. Select another clause, and press Enter to put it below, `i` to put it above, or `s`, `u` or `p` to put it below at that level |
| `d` | Delete it and all that's under it, or after adoption repeal them |
| `A` | Adopt the text |
| `o` | Bring in existing bylaws from a text file |
| `n` | Go to the next flagged reference |
| `r`, `e` | List the references; export |
| `z`, `Z` | Undo; redo |
| `q` | Quit |

To join a clause, the one above has to be at the same level under the same parent, with nothing under it. That one gets the selected clause's words, and the clauses under it. References to the selected clause are flagged, since it's gone. After adoption it leaves a repealed marker, and it can't be joined if it has clauses under it.

## Writing references
The editor follows all of these, and highlights them as you type. A highlighted number changes when its clause is renumbered, and a plain one doesn't.

    section 4(2)(a)      subsection (2)      paragraph (a) of subsection (2) of section 4
    sections 2 to 5      clause 4A           subsections 4(1), (3) or (5)
    sections 2 (Quorum) and 3 (Voting)       section 2 to section 5
    subsection (1) of this section           subsection (1) of this section 3

"Section 12 of the Fire Act" is left alone. To keep any other number plain, put a backslash before it or its noun, as in `Fire Act, \section 12`. A backslash straight after a reference ends it there. Neither is shown or exported.

When a clause lands inside a cited range, you're asked whether the range includes it. If you leave out a new 4A, "sections 2 to 6" becomes "sections 2 to 4 and 5 to 6".

A reference that names nothing in force is flagged, on the screen and in the exports, as `section [4 deleted]`, `section 4 [repealed]` or `section [9 not found]`. Mend it by editing the clause.

### Words that read two ways
A short number is one such as (1), which leaves out its section. In these eight wordings, the number in doubt is attached to nothing, and is flagged as unclear.

| Wording | Flagged as |
|-|-|
| A reference runs into another text's, with only a list's joiners or other references between | `section [2 unclear] and section 3 of the Fire Act` |
| A short number with its own noun comes straight after a reference to a higher level, or after that and a comma | `section 2 subsection [(1) unclear]` |
| A short number is listed, among short numbers only, before one at its level that's "of" a numbered clause | `subsection [(1) unclear] or subsection (2) of section 2` |
| A short number is followed by "thereof", or by "in" and a numbered clause | `subsection [(1) unclear] in section 2` |
| A short number is followed by "of", and then by "s." or a noun such as "section" before the next comma, semicolon or full stop. "Of this section" and "of this subsection" don't count | `subsection [(1) unclear] of the immediately preceding section` |
| A short number is of "subsection 2" or the like, which could mean section 2 or subsection (2) | `paragraph [(a) unclear] of subsection [2 unclear]` |
| A short number is "of this section" or "of this subsection", with a number that isn't the citing one's | `subsection [(1) unclear] of this section [4 unclear]` |
| A short number is "of that section", "of those paragraphs" or the like | `subsection [(1) unclear] of that section` |

To settle one, edit the clause and type the number, as it stands now, in place of the flag. Then reword it, as in "section 2 of these bylaws" or "section 2(1)", or add a backslash. `\section 2 and section 3 of the Fire Act` keeps the 2 plain, while `section 2\ and section 3 of the Fire Act` and `Despite section 2\, subsection (1) applies` are read apart at the backslash.

A renumbering doesn't turn clear words into one of these wordings. The editor writes a short number in full where it has to, as in "Despite section 3, subsection 4(1)", and adds "of these bylaws" to a reference that would run into another text's.

## Bringing in existing bylaws
While there are no clauses, press `o`, type the path of a UTF-8 text file like this one, and press Enter.

    1. (1) Subject to section
    2A, council meets monthly.
    (2) Notice under section 3 may be waived.
    2. The clerk gives notice of
    (a) the date, and
    (b) the place.
    2A. No meeting is held in August.
    3. [Repealed by Bylaw 12]

Each clause opens with its label, and a line with no label continues the one above. There are no titles or headings, and indentation decides nothing. References are read as if you'd typed them, by the file's own numbers.

The editor shows you the file first. Press `A` to take it as adopted, which freezes every number as written and can't be undone. Press `D` to take it as a draft, which drops the repealed clauses and renumbers the rest. Esc calls it off.

If the file has a problem, such as a number that's repeated or skipped, nothing comes in, and the screen gives the line. Mend the file, and press Enter again. The file is only read. It can't be the folder's own bylaws.txt or references.txt, since an export replaces those, so copy it elsewhere first.

## If a change can't be saved
The bylaws are kept in bylaws.json. If a save fails, the screen says so, and the editor tries again every two seconds. If a change is still unsaved when you quit, what the file should hold is printed, and the exit code is 1.

Before each save and each export, the editor checks that nothing else has changed bylaws.json. If something has, nothing is written until you put the old file back, or quit and reopen it. A file that arrives in the instant after the check is missed. An export replaces bylaws.txt and references.txt with no check, so don't keep an original there.

## What can go wrong with no flag
These can change a number or a meaning with no warning, so check the highlights and the line "Refers to".

**When your words are read**
- Another text's number is renumbered as ours in "section 2 of the Bylaws Enforcement Act", "section 2 of the principal Act", "section 2 of this Schedule", "Fire Act, section 2", "section 2, as amended, of the Fire Act", "sections 1 and 2, respectively, of the Fire Act" and "section 2 subsection (1) of the Fire Act".
- A number that isn't a section's is renumbered too. That happens to the 2 in "a cross-section 2 metres wide", "section 3 or 2 thirds" and "under this section 2 members may", the 1 in "clause 1 of section 4", the 5 in "section 3 and 5 or 7 days", and the 5 and the 7 in "sections 2 and 3 and 5 to 7 days".
- Some numbers aren't followed, and go stale. Those include "s. 2", "section 2 of the Annual Meeting", the last number in "sections 1 to and including 3", "section 2 or 3 other than", "sections 2 to 4 and 6 members may" and "subsection (1) of this section 3 members may", and all that follows the first comma or semicolon in "sections 1 and 2, 4 to 6" and "sections 1; 2; and 3".
- Outside the eight wordings, a short number with no stated owner is taken for the citing clause's own. So is the (1) in "in section 2, see subsection (1)", "subsection (1) or subsection (2) of that section", "section 2(2), subsection (1)" and "section 2 of the Fire Act, subsection (1)".
- "Subsection (1) of section 2(7)" is taken for 2(1), and "section 4 (aa)" for section 4. "Between sections 2 and 5" isn't a range, and "above" and "below" are plain words.
- A join doesn't read the words afresh, so "see section" joined to "4 applies" isn't followed, and "section 2" joined to "of the Fire Act" still is.
- Bylaws that an earlier version saved keep their readings, right or wrong.

**When clauses change**
- "The reference in section 1 to section 3" is rewritten as a range, "sections 2 to 4".
- "Of this section" stays after a full number, a heading or "inclusive", even when a move makes it false.
- A no to a range can turn "sections 2 to 3 inclusive" into "sections 2 and 4 inclusive". A gap is always written with "and", even in a list of alternatives.
- If its (2) is made a section, "subsection (1) or (2)" becomes "section (1) or 2".
- A range covers whatever is put under one of its clauses, or joined to one, and you aren't asked.
- Rewording a clause turns a range with a gap into separate parts. "Sections 1 and 3 to 4" then has a lone section 1, and splitting that asks no question.
- When a clause is split, references stay with the first half, while the clauses under it go to the second.
- Words that are clear only by a backslash, a join or an earlier version's reading are left as they are, so a reader of the export may take them two ways. If you bring the export back in, they need settling again.

**When a file is read**
- A line such as `PART 2 MEETINGS` or `2.1 Fees` straight after a clause becomes part of its words.
- A wrapped line, or a clause's words, that begin like a label are taken as one. Join a line such as `(2) applies` to the one above.
- `[Repealed].`, `[repealed]`, or `[Repealed]` with a heading on the next line is a clause in force, so references to it aren't flagged.
- A file whose lines end in CR alone comes in as one clause.
- A 1ZA with no 1A isn't taken for a skipped number, so a later insertion can be given that 1A.
- If something changes bylaws.json while the editor is closed and leaves it well formed, that isn't noticed. The change could be other words, or a lost mark of adoption.
