# Bylaws with living references

A terminal editor for numbered clauses. It recognizes phrases such as "subject to section 4(2)", and keeps them right as clauses are added, split, joined and moved. After adoption the numbers freeze: an insertion becomes 4A, and a removed clause leaves a repealed marker.

    stet build
    tmp/main town

`town` is a folder, which is made if it's missing. Each finished change is saved there at once, in bylaws.json.

## A first try
1. Press `s`, type `Meetings are monthly.` and press Enter.
2. Press `s`, type `Despite section 1, none is held in August.` and press Enter.
3. Press Up and `i`, type `Name` and press Enter. The reference now reads "section 2".
4. Press `A` and `y` to adopt. Press `s`, type `Seal` and press Enter. It's numbered 1A.
5. Press `e` to export, and `q` to quit. town/bylaws.txt has the numbered text, and town/references.txt lists which clauses refer to which.

## Keys
| Key | What it does |
|-|-|
| Up, Down, Page Up, Page Down, Home, End | Select a clause. If it's taller than the list, Page Up and Page Down first scroll through it |
| `s`, `u`, `p` | Add a section, a subsection or a paragraph below it |
| `i` | Insert a clause above it, at its level |
| Enter | Edit its words. Then Enter finishes, Esc cancels, and Ctrl-X splits the clause at the cursor |
| `j` | Join it to the one above, which is the previous clause at its level under the same parent, and has to have nothing under it. Its words go on the end of that one's, and the clauses under it go under that one |
| `m` | Pick it up, with all that's under it. Select another clause, and press Enter to put it below, `i` to put it above, or `s`, `u` or `p` to put it below at that level |
| `d` | Delete it, or after adoption repeal it |
| `A` | Adopt the text |
| `o` | Bring in existing bylaws from a text file, while there are no clauses |
| `n` | Go to the next flagged reference |
| `r`, `e` | List the references; export, unless there are no clauses |
| `z`, `Z` | Undo; redo |
| `q` | Quit |

## References
These are all followed, and are highlighted as you type them:

    section 4(2)(a)      subsection (2)      paragraph (a) of subsection (2) of section 4
    sections 2 to 5      clause 4A           subsections 4(1), (3) or (5)
    sections 2 (Quorum) and 3 (Voting)       section 2 to section 5
    subsection (1) of this section           subsection (1) of this section 3

Check the highlights: a highlighted number will change when its clause is renumbered, and a plain one won't.

"Section 12 of the Fire Act" is left alone. To keep any other number from being followed, put a backslash before it or its noun, as in `Fire Act, \section 12`. A backslash straight after a reference ends it there. The backslash isn't shown or exported.

A reference that names nothing is flagged, on screen and in the exports, as `section [4 deleted]`, `section 4 [repealed]` or `section [9 not found]`. Mend it by editing the clause.

These wordings can be read two ways, so the number in doubt is attached to nothing, and is flagged:

| Wording | Flagged as |
|-|-|
| A reference that runs into another text's, with only a list's joiners or other references between | `section [2 unclear] and section 3 of the Fire Act` |
| A short number with its own noun, straight after a reference to a higher level, or after that and a comma | `section 2 subsection [(1) unclear]` |
| A short number that only a list's joiners and other short numbers part from a later one at its level that's "of" a numbered clause | `subsection [(1) unclear] or subsection (2) of section 2` |
| A short number with "thereof", or "in" and a numbered clause, straight after it | `subsection [(1) unclear] in section 2` |
| A short number with "of" straight after it, and then "s." or one of our nouns before the next comma, semicolon or full stop. "Of this section" and "of this subsection" don't count | `subsection [(1) unclear] of the immediately preceding section` |
| A short number that's of "subsection 2" or the like, which could mean section 2 or subsection (2) | `paragraph [(a) unclear] of subsection [2 unclear]` |
| A short number that's "of this section" or "of this subsection", with a number that isn't the citing one's | `subsection [(1) unclear] of this section [4 unclear]` |
| A short number that's "of that" or "of those" and one of our nouns | `subsection [(1) unclear] of that section` |

To settle one, edit the clause and type the number, as it stands now, in place of the flag. Then reword it, as in "section 2 of these bylaws" or "section 2(1)", or add a backslash. `\section 2 and section 3 of the Fire Act` keeps the 2 plain, while `section 2\ and section 3 of the Fire Act`, `Despite section 2\, subsection (1) applies` and `subsection (1)\ of a notice under section 2` are read apart.

Only those wordings are flagged. In any others, a short number with no stated owner is taken for the citing clause's own, as the (1) is in "in section 2, see subsection (1)" and "subsection (1) or subsection (2) of that section". Other words that read two ways, such as "section 3 or 2 thirds", also get one reading with no flag, and NOTES.md lists the ones that are known. Bylaws that were saved before these flags existed keep their readings, right or wrong.

A renumbering doesn't make clear words unclear. Where a short number would be, it's written in full, as in "Despite section 3, subsection 4(1)". A reference that would run into another text's gets "of these bylaws". But words that you've settled with a backslash, or put together by a join, are left as they are, and a reader of the export may still take them two ways.

A clause that's joined to the one above is gone, so references to it are flagged, as if you'd deleted or repealed it. After adoption it leaves a repealed marker, and it can't be joined if it has clauses under it, since their numbers would change.

When a clause lands inside a cited range, you're asked whether the range includes it. If a new 4A isn't to be included, "sections 2 to 6" becomes "sections 2 to 4 and 5 to 6".

### What can still go wrong with no flag
These can change a number or a meaning, so check the highlights and the line "Refers to".

| What happens | Where |
|-|-|
| Another text's number is renumbered as ours | "section 2 of the Bylaws Enforcement Act", "section 2 of the principal Act", "section 2 of this Schedule", "Fire Act, section 2", "section 2, as amended, of the Fire Act", "sections 1 and 2, respectively, of the Fire Act", "section 2 subsection (1) of the Fire Act" |
| So is a number that isn't a section's | "a cross-section 2 metres wide", and the 1 in "clause 1 of section 4" |
| A number isn't followed, and goes stale | "s. 2", and the 3 in "sections 1 to and including 3", "section 2 or 3 other than" and "subsection (1) of this section 3 members may". So do the 2 and the 3 in "sections 1; 2; and 3" |
| Two references are rewritten as a range | "The reference in section 1 to section 3" becomes "The reference in sections 2 to 4" |
| "Of this section" stays when it's false | After a full number, a heading or "inclusive". A move can give "subsection 3(1) (Frequency) of this section" in section 4 |
| Part of an owner's number is ignored | "Subsection (1) of section 2(7)" is taken for 2(1) |
| A no to a range leaves misleading words | "Sections 2 to 3 inclusive" becomes "sections 2 and 4 inclusive". A gap is always written with "and", even in a list of alternatives |
| A change of level leaves a misleading list | If its (2) is made a section, "subsection (1) or (2)" becomes "section (1) or 2" |
| A range comes to cover more words, with no question | When a clause is joined to one of its members, or moved under one |
| A reference comes to cover fewer clauses | When its clause is split, since those under it go to the second half |

A file can also come in with the wrong clauses, as the next part says.

## Bringing in existing bylaws
While there are no clauses, press `o`, type the path of a UTF-8 text file like this one, and press Enter:

    1. (1) Subject to section
    2A, council meets monthly.
    (2) Notice under section 3 may be waived.
    2. The clerk gives notice of
    (a) the date, and
    (b) the place.
    2A. No meeting is held in August.
    3. [Repealed by Bylaw 12]

Each clause opens with its label, spelled as the editor spells it. A line may open with several, each at a lower level, and a line with none continues the one directly above. Indentation and blank lines decide no levels. A clause that's just one square bracket beginning "Repealed" is repealed.

The file is shown first, with its counts of clauses and of flagged clauses, and nothing is saved until you choose:

| Key | What it does |
|-|-|
| `A` | Take it as adopted. Every number is frozen as written, and this can't be undone |
| `D` | Take it as a draft. Repealed clauses are dropped as if deleted, and the rest are renumbered, so 2A above becomes 3. One undo takes it all back |
| Esc | Call it off |

References are read as if you'd typed them, by the whole file's own numbers, so they can point forward. A range takes in all that the file has between its ends. An export's flags stay flagged, and its [repealed] notes are worked out afresh.

Nothing comes in if the file can't be read, isn't UTF-8 or has no clause, or if it has unlabelled words at the start or after a blank line, a subsection or paragraph before any section, a number that's repeated, out of order or skipped, or a clause in force under a repealed one. The screen gives the first problem and its line. Mend the file, and press Enter again. For a skipped number, add a line such as `2. [Repealed]`.

There are limits:
- There are no titles or headings, and there's no fourth level. A line such as `PART 2 MEETINGS` or `2.1 Fees` straight after a clause becomes part of its words.
- `[Repealed].`, `[repealed]`, or `[Repealed]` with a heading on the next line is a clause in force, so references to it aren't flagged.
- A file whose lines end in CR alone comes in as one clause.
- A wrapped line, or a clause's words, that begin like a label are taken as one. Join a line such as `(2) applies` to the one above.
- A reference is written plainly where its words wouldn't read back as the same reference. If there's no 2(9), "subsection (9) of section 2" comes in as "subsection [2(9) not found]".
- Exports carry no backslashes, so the readings that those settled need settling again.
- The file is only read. It can't be the folder's own bylaws.txt or references.txt, however its path is spelled, since an export replaces those. Copy it elsewhere first.

## If something else changes the file
Before each save and each export, the editor reads bylaws.json. If that holds anything but what the editor last read or wrote, nothing is written, and the screen says to quit and reopen. An unsaved change is tried again every two seconds, so putting the old file back lets it through. If it's still unsaved when you quit, it's printed, and the exit code is 1. Only the contents count: an identical copy is no change, and a missing file is written again at the next save.

There are limits to what's noticed:
- The file isn't watched, so you hear of a change only at the next save or export.
- A file that arrives in the instant between the check and the write is still saved over, or has the old text exported beside it.
- bylaws.txt and references.txt aren't checked, and an export replaces them. That includes an original that you move there after bringing it in.
- If the whole folder is replaced, the lock stays with the old one, so a second editor can open the new one. Each still refuses to save over the other's work. An editor that was started inside the folder, as `bylaws .`, stays with the old folder.

## What's proved
Each rule is proved of the step that carries it out, and each line says where its proof stops. Three things are only tested, for all of them:
- That a key runs the right step on the right clause, and that the step goes ahead when it should. That includes adopting.
- That the words you type, split or bring in are all kept.
- That the screen and the exports show what's stored.

**Numbers**
- No two clauses have the same number, and the numbers run in order. No two numbers are spelled alike, and each reads back from its spelling.
- Once the text is adopted, nothing that you do in the editor changes a number, drops it or gives it to another clause. For undo and redo, that's checked on every call.

**Removing**
- Deleting or repealing takes the selected clause and all that's under it, and no other.
- Inserting, splitting and moving lose no clause and repeal none. That the other clauses keep their order and levels in a draft is only tested.
- Apart from undo and redo, a repealed clause stays repealed, a deleted one stays deleted, and a new clause is never taken for an old one. That undo and redo restore the right text is only tested.

**Joining**
- A clause can be joined if it comes straight after one at the same level under the same parent, and neither is repealed. After adoption, it also has to have nothing under it. In any other case, nothing changes.
- The one above then holds all its own words and references, and then all of the selected clause's, with one space between if both have any. No other clause's stored words change. That the joined words can still be edited, and which clause ends up selected, are only tested.
- Just the selected clause is deleted or repealed, and the others keep their order and their levels.

**References**

Reading your words is only tested. That means finding the references, telling which are unclear or another text's, and working out which section a short number such as (1) belongs to. So a reference can be attached to a clause that you didn't mean, and "What can still go wrong with no flag" has cases. The line "Refers to" shows which clauses it names.
- Once a full number has been worked out, it's attached to the clause that has it. A range is attached to the clauses from its first number to its last, at that level. If there are none such, it's flagged.
- A reference is stored as the clauses that it names, and not as their numbers. Inserting, moving, deleting, repealing and adopting change no stored reference. Rewording or splitting a clause changes none in any other clause.
- The numbers and ranges that are worked out to show a reference cover its clauses and no others, with a flag if one was deleted. Each short number, taken by itself, reads back as the right clause. Writing them into your sentence is only tested, and so is whether the sentence is still clear and means the same.
- A reference counts as flagged if a number in it is attached to nothing, or if it names a clause that was deleted or repealed, and not otherwise. It gets the note "repealed" only if it names a repealed clause, and then it always does.

**Ranges**
- When a clause is added or moved between two of a range's clauses, at their level, or when one of them is split, you're asked about that range. You're asked about no others, nor about a reference that already names the clause or stands in a repealed one. The change isn't finished until each question is answered. Going back with Esc is only tested.
- A yes adds that one clause to that one range, and changes nothing else. A no changes nothing. Only the key `y` says yes.
- A range gains a clause in no other way, unless you retype the clause that cites it. But a range covers whatever is put under one of its clauses, or joined to one, and you aren't asked about those.

**Bringing in a file**
- Reading a file and showing it write no file and change no finished text. The clauses that are read from it are in order, each under its parent. Finding the labels and the repealed markers, and the other reasons for refusing a file, are only tested.
- A file is shown only after the check that an export wouldn't replace it has passed. The check itself is only tested.
- The clauses that were read come in all together or not at all, and only into empty bylaws. As adopted, there are just those, with their numbers, and the same ones are repealed. A draft has each of them unless it's repealed. A draft's order and levels are only tested.
- Either way, references are looked up by the file's own numbers.

**Saving**
- Every finished change makes a save fall due, and it only counts as saved once a write to the disk has succeeded. That a save is tried after each key, and that the file holds the whole text and reads back, are only tested.
- Nothing is exported while a change is unsaved, or while there are no clauses. If the last try at saving fails as you quit, the exit code is 1.
- A save or an export goes ahead only after the check for someone else's changes has passed. The check itself is only tested: that it reads bylaws.json, and tells the editor's own contents from any others.

## What's checked as it runs
- Before a clause's words are offered for editing, they're read back, and each reference has to name the same clauses and have as many flags. If not, the edit is refused. So entering them as they're offered keeps their references. That no edit is refused in this way, and that typing elsewhere in the clause leaves its references alone, are only tested.
- A file is checked as it's opened. If its numbers are out of order, or a clause or its words are missing, it's refused and left alone. A change that leaves it well formed, such as other words or a lost mark of adoption, isn't noticed.

## What's only tested
Besides what's named above, the lock on the folder is only tested. These tests do the most:
- src/session.tests plays random sessions at the keys, with lists, chains, several references in a clause, joins, undo, redo, Esc at a question and reopening the folder. A separate reader checks every reference after each step, and a model says which questions have to be asked. Each session's export is then brought back in, as adopted and as a draft. src/model.tests makes random edits without the screen.
- src/prose.tests renumbers sentences whose meaning is known, with quantities, other texts, headings and each way of writing a list or a range, and checks which numbers are flagged as unclear. src/short_numbers.tests follows short numbers at the keys.
- src/wording.tests types random phrases among awkward words, renumbers their clauses and rewords them, and checks that clear words stay clear. It also parts them at each space, and joins the halves. src/joining.tests joins clauses at the keys.
- src/processes.tests has a second editor, a kill, signals, a failing disk, a power cut, and random changes to the file while it's open. test/replaced.py replaces the whole folder under the built program.
- src/text_file.tests reads good and bad files, and every numbering that random insertions give. src/bringing_in.tests checks the words, flags and notes that come in, and src/choosing.tests does it at the keys. That also tries to export over the original, by several paths and links.
- test/large.py edits and joins among 5,000 clauses in the built program, and brings in as many within five seconds.
