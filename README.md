# Bylaws with living references

A terminal editor for numbered clauses. It recognizes phrases such as "subject to section 4(2)", and keeps them right as clauses are added, split and moved. After adoption the numbers freeze: an insertion becomes 4A, and a removed clause leaves a repealed marker.

    stet build
    tmp/main town

`town` is a folder, which is made if it's missing. Each finished change is saved there at once, in bylaws.json.

## A first try
1. Press `s`, type `Meetings are monthly.` and press Enter.
2. Press `s`, type `Despite section 1, none is held in August.` and press Enter.
3. Press Up and `i`, type `Name` and press Enter. The reference now reads "section 2".
4. Press `A` and `y` to adopt. Press `s`, type `Seal` and press Enter. It's numbered 1A.
5. Press `e` to export, and `q` to quit. town/bylaws.txt has the numbered text, and town/references.txt lists which clauses refer to which.

## Keys
| Key | What it does |
|-|-|
| Up, Down, Page Up, Page Down, Home, End | Select a clause |
| `s`, `u`, `p` | Add a section, a subsection or a paragraph below it |
| `i` | Insert a clause above it, at its level |
| Enter | Edit its words. Then Enter finishes, Esc cancels, and Ctrl-X splits the clause at the cursor |
| `m` | Pick it up, with all that's under it. Select another clause, and press Enter to put it below, `i` to put it above, or `s`, `u` or `p` to put it below at that level |
| `d` | Delete it, or after adoption repeal it |
| `A` | Adopt the text |
| `n` | Go to the next flagged reference |
| `r`, `e` | List the references; export |
| `z`, `Z` | Undo; redo |
| `q` | Quit |

## References
These are all followed, and are highlighted as you type them:

    section 4(2)(a)      subsection (2)      paragraph (a) of subsection (2) of section 4
    sections 2 to 5      clause 4A           subsections 4(1), (3) or (5)

"Section 12 of the Fire Act" is left alone. To keep any other number from being followed, put a backslash before it or its noun, as in `Fire Act, \section 12`. A backslash straight after a reference ends it there. The backslash isn't shown or exported.

A reference that names nothing is flagged, on screen and in the exports, as `section [4 deleted]`, `section 4 [repealed]` or `section [9 not found]`. Mend it by editing the clause.

When a clause lands inside a cited range, you're asked whether the range includes it. If a new 4A isn't to be included, "sections 2 to 6" becomes "sections 2 to 4 and 5 to 6".

## What's proved
- No two clauses have the same number, and the numbers run in order. Spelling a number out as 4A(2) is only tested.
- Once the text is adopted, nothing that you do in the editor changes a number, drops it or gives it to another clause. For undo and redo, that's checked on every call.
- A reference is stored as the identity of its clause. Inserting, moving, deleting and adopting change no stored reference, and rewording or splitting a clause changes none in any other. What a yes then adds to a range is only tested.
- Inserting, splitting and moving lose no clause, and a new clause never gets an old one's identity. Looking an identity up gives that clause's present number, or says that it's repealed or deleted.

## What's only tested
Recognizing references, writing them out with their flags, the questions about ranges, the exports, the screen and saving. One test makes random edits, and checks every reference in the exported text with a separate reader. Another edits 5,000 clauses in the built program.

A file is checked as it's opened, and a damaged one is refused and left alone.
