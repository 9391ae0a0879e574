# How Surnames Sound Alike

This is a page for the help desk of a genealogical society, where visitors bring surnames that were
spelled in many ways. It turns two spellings into codes, by Soundex and by the society's own
branching sound rules, and shows where they meet or part. Then it searches a pasted index for every
one of those codes. It runs in the browser, with no server.

## A first search

The page is written in Stet, whose pages are experimental, and it has been tried only in Chromium.
With Stet and Node 22.15 or later installed, run this, and open http://127.0.0.1:8080.

    stet run --watch

1. Type `Leighton` as the first spelling and `Layton` as the second. The Soundex tab says "No match:
   they share no code", and the tab for the sound rules says "Match: both give LTN".
2. Press Replay to watch the codes being written. "Go to where they part" rewinds to the step at
   which Soundex rules out a match.
3. Press "Clear the index", paste these lines, and leave "Where the surname is" on "Smith, John".

   ```
   Lawton, Charles; marriage 1874
   ", Mary; burial 1880
   Lofton, Isaac; tax list 1850
   Baker (Layton), Ann; deed 1851
   Jones, Tom; will 1866
   ```

The page says "3 of 5 entries found", and its table lists each with the codes that it shares.

| Line | Shares with Leighton | Shares with Layton | Found by     | Surname |
|------|----------------------|--------------------|--------------|---------|
| 1    | LTN                  | L350 LTN           | Both methods | Lawton  |
| 2    | LTN                  | L350 LTN           | Both methods | Lawton  |
| 3    | LFTN                 | none               | Sound rules  | Lofton  |

Mary is a Lawton because her line has a *ditto*. Ann's surname is read as Baker, but she has Layton
beside it, so she's listed below the table under "Check these by eye". That list is the *net*.

To go further, put the family's other spellings in "Also search for", *rule out* other families
under "Spellings found", and download the list. A spelling such as O'Brien is also searched as its
*short form*, Brien. Before you tell a visitor that an ancestor isn't there, read
[How an entry can be missed](#how-an-entry-can-be-missed).

## What is proved, and what is only tested

The rules in bold are proved for every input, by the claims in site/src/coding. They're about the
answers that the page works out, starting from a name's letters, A to Z. A name that the sound rules
refuse is searched by Soundex alone, and "the table" is the whole list, before it's narrowed.

### Proved of the codes

- **Every Soundex code is exactly one letter and three digits.** Every name with a letter gets one,
  with its initial and the digits that American Soundex gives it. The steps show each letter and
  write just that code.
- **The longest matching sound rule always applies first.** A name is read from the left, each
  letter once. Between rules of one length, one for the start wins, and then one for the end. The
  rule book never holds two rules that still tie.
- **All of a rule's readings are followed.** A name has every code that can be made by taking one
  reading at each step, apart from an empty one, and no other. Each is listed once. A name is
  refused just when it has more than 500 codes after one of its steps.
- **The rule book is read as it's written.** A well-formed line gives a rule for each of its letter
  groups, with that group's place in a name and that line's readings. Each such rule is kept, or is
  reported as a repeat. Any other line that isn't blank is reported, and there are no hidden rules.
- **Two names are offered as a match only when they share a code,** and always when they do, unless
  one is refused. The match has all the codes that they share, and no others.
- **Stepping takes each step of each name once, in order.** Names are said to meet or run together
  only while they have a code in common so far, or both may have written nothing yet.
- **Two names that don't match are marked as parting once, and two that match never are.** The mark
  is at the first step after which no code could be shared. That goes by what has been written and
  which name has ended, and not by the letters that are left.
- **The map's lines are the two names' codes and no others,** and a line is shared only if both
  names have it.

### Proved of the search

- **No piece of "Also search for" is left out in silence.** Each that isn't blank is searched, or is
  named as over a limit or as having no letters from A to Z, or repeats one of those or one of the
  first two spellings. There are ten places, which go to the first that are different and within 60
  characters, and none is left out for a limit that it's within.
- **Each searched spelling's short form is searched,** however full the list is, and no added
  spelling or short form is searched twice. A short form takes no place, isn't named as past the
  tenth, and can be ruled out.
- **Each line of an index that isn't blank is one entry,** with its number and all of its text but
  the spaces at its ends. Its codes are those that the two methods give its surname. It's set aside
  to check by eye if either method gives it none, and for no other reason.
- **A dittoed entry has the surname of the entry above it,** so the same spellings find both. If
  it's the first, it has none. Any other entry's surname comes from its own line alone.
- **An entry whose surname shares a code with a searched spelling is found, once.** It's listed with
  every code that it shares, under each spelling that has that code, and with no others. Nothing is
  searched for but the two spellings, the added ones and the short forms.
- **An entry that's found is in the table or is counted as ruled out, and never both.** It's out
  just when its own surname has been ruled out. That ruling waits while the surname is typed and is
  being searched.
- **Each found surname is listed once, as it's first written, with the number of its entries.** The
  counts add up to all that were found, and the largest comes first. A ruled-out surname that isn't
  found is listed too, with no entries.
- **Adding a spelling at the end of "Also search for" never takes an entry out of the table.** Nor
  does another change to the spellings, so long as each earlier one is still searched, and each that
  was typed is still typed.
- **An entry is never left out in silence when a word in its surname's cell shares a code with a
  spelling.** It's in the table, or it's in the net under that word with that code, or both its
  surname and that word are ruled out. The net lists no other entries or codes.
- **The count under a code is the number of entries that have it by that method,** ruled out or not.
  Each code of any searched spelling is there once, and says which of the first two have it.
- **No spelling, rule book or index can cause a panic,** which is an error that stops part of the
  page. That covers reading, coding, comparing, searching, casting the net, stepping, laying out
  the map, finding one of its stations, and saying how two names stand. It doesn't cover taking a
  long time, or running out of memory, or of stack in the map. Positions in lists are checked at run
  time in the views, and where a step's explanation finds its rule and its letters.

### Only tested

- **Reading what people write is only tested.** That's turning a name into letters, splitting "Also
  search for" into pieces, telling a prefix or a ditto, and finding an entry's cell, its surname and
  its words. So an entry that's misread can be missed although every rule above holds.
- **All that the page shows is only tested,** along with the values that it passes to the rules, the
  download, the address and saving. That includes its wording, the reason given for a step, which
  steps stand side by side, and the map's stations and its limits.
- **So are these details:** our reading of Soundex, which is tried on the National Archives'
  examples; ignoring the rule book's notes and capitals, and which mistake is named; naming the
  spellings that the sound rules refuse; the order of short forms and of tied surnames; the codes
  beside a surname; and that an entry is under a word of the net only once.

The rules for cells, surnames, brackets and dittos are tried on entries that are put together from
drawn parts. The table, the spellings found and the net are compared with a plain model, on drawn
indexes, spellings and rulings.

The build refuses code that sends a request or loads from an address, so the rules and the index
stay in the browser. That doesn't cover links, or what's in the page's own address.

## Comparing two spellings

- **A name is read as the letters A to Z.** Accents are dropped, ß is SS and þ is TH. Anything else
  is skipped, and the page says how it read the name. Two spellings are the same when they're read
  alike, as O'Byrne and Obyrne are. A spelling's field takes 60 characters.
- **In Soundex,** H and W don't separate two letters with the same digit, and a prefix such as Van is
  coded as part of the name.
- **The sound rules are edited under their tab.** `CH = K or SH` has two readings, `KN-` applies
  only at the start of a name, `-MB` only at the end, and `silent` writes nothing. Any other word is
  a reading, so `H = none` writes NONE. A letter with no rule stands for itself, and even doubled
  letters need a rule. A line with a mistake is left out and explained, and the rest still apply.
  To leave that field by the keyboard, press Escape and then Tab.
- **A name whose letters are all silent** has no code, and matches nothing. It parts from the other
  as soon as it ends, if not before.
- **Step** with Replay, the slider, the arrow keys or a click on a column. The ledger lines up the
  letters, and the map shows the codes forking.
- **The map** draws up to 48 codes, of up to 40 symbols, and beyond that they're only listed. It
  starts whole, except in a window up to 896 pixels wide, or up to 960 by 480, as a large phone is
  when it's held sideways. There it starts zoomed in far enough to read, at the finished codes, and
  moves along with the steps, until "Show all" is pressed. So on a phone, a tall map can start with
  no shared code in view.
- **A list of codes,** to look under or of a name so far, shows 20 and offers the rest.

## Searching for a whole family

Added spellings and short forms are searched by both methods and in the net, and their codes join
those to look under. Only the first two spellings are compared. While no spelling with letters is
being searched, the page asks for one. Otherwise, if nothing is found, ruled out or in the net, it
says that no entry shares a code.

### Also search for

- **Commas, semicolons, slashes and tabs separate spellings.** Spaces don't, because of van der Berg.
- **Below the field,** the page says how it read each searched one that has anything but the letters
  A to Z. It names the short forms, those that are left out, and those that the sound rules refuse.
- **One that's blank, a repeat, too long or without letters takes no place.** Иванов and 12 have no
  letters that can be coded. Spaces at a spelling's ends don't count toward its length, and a
  shorter way of writing one that's too long is still searched.

### Short forms

- **The prefixes** are O' and D', with a straight or curly apostrophe, and Da, De, Del, Della, Den,
  Der, Di, Du, La, Le, Ten, Ter, Van and Von, in any capitals. One of those words counts only before
  a space, or when it ends in a small letter and a capital follows, as in De Long and DeLong. If two
  fit, as in `DeL Rio`, the longer is taken.
- **The short form** is what's left when each prefix at the start is taken off in turn, so long as
  letters remain. `van der Berg` gives Berg, `De La` gives La, and Van and `O'` have none.
- **Short forms come after the typed spellings,** in their order. One is never split, and is searched
  however long it is.
- **A repeat still gives its short form,** or typing Delong in front of DeLong would lose the Longs.
  A spelling that the limits leave out gives none, even if it's searched as another's short form.

### The spellings found

- **The list** shows each surname's shared codes. Ties keep the index's order, and a ditto counts
  under the surname that it takes. It shows 24 at first, and doubles on request.
- **Ruling a surname out** takes its entries from the table and the download, and the summary counts
  them apart. It keeps its place and its count, and is marked. Its codes are still searched, and the
  net loses nothing, so `Brown (Byrne), Mary` isn't lost with the Browns.
- **The first two spellings and those that have a place can't be ruled out.** The list says that an
  earlier ruling on one is waiting, and lets it be dropped. Meanwhile it hides nothing in the net.
- **Rulings outlast changes** to the spellings, the index, the layout and the rules. One whose
  surname isn't found is shown last, and can be brought back.

### The table and the download

- **An entry is shown and downloaded as it's written,** with its surname in the last column. But the
  download puts a `'` before an entry that begins with `=`, `+`, `-` or `@`, and before a code such
  as 078, so that a spreadsheet takes them for text.
- **"Shares with others"** is a column while any added spelling or short form is searched. It names
  each that the entry matches, with the shared codes. Those that share the same codes are named
  together in the table, and one by one in the download. Narrowing goes by those codes and not by
  those names, so that narrowing to Burns doesn't keep every Byrnes.
- **A click on a surname steps through it** beside the first spelling if it matches that, and
  otherwise beside the second. Failing both, it becomes the second spelling, beside the earliest
  other that it matches. It opens on the sound rules if they match those two, and else on Soundex.

### What is kept

- **The address** holds the spellings, the method and the rulings, so a reload or a bookmark keeps
  them. Stepping through an entry keeps the added spellings and the rulings, and a "Try" pair clears
  those. "New visitor" also clears the first two spellings, and keeps the index, the rules and the
  method. One Back undoes any of the three. A ruling isn't a step of its own, so Back from an entry
  returns to the rulings as they were before it was stepped through.
- **The browser** holds the rules and the index. The starter rules and the sample index were made up
  for this page, and it warns while the index has any of the sample's entries. Newer starter rules
  never change a saved rule book, until someone presses "Restore starter rules".
- **Undo** is offered after opening a file, restoring the rules or clearing the index, and in turn
  offers Redo. It lasts 20 seconds for the index, and for the rules until it's dismissed. A reload
  ends it, and so does a change to that text in another tab.
- **Download the rules to keep a copy.** A paste over them can't be undone once the method's tab has
  been changed, and a browser that crashes can lose the latest edits.

## How an entry is read

### Cells

- **Cells are split at tabs,** or in a line with no tab, at commas and semicolons outside quotes. The
  surname's cell is the first, or the chosen column. A name begins at its cell's first letter, and
  ends at a comma, a semicolon, a slash, a digit or an opening round bracket.
- **A comma or a semicolon in closed round brackets** doesn't end a cell for the net, for a ditto, in
  "John Smith" or in the third column. It does for any other surname.
- **A straight quote that stands alone** outside quotes is a ditto mark, and doesn't stop a cell from
  ending, so `" 14, Smith, Bo, ", Salem` has five cells. The exception is when the next quote closes
  it, by coming straight after anything but a space, a comma or a semicolon, as in `" May 4, 1850"`.
  Two that stand alone in one cell are a pair, as in `" "`, and no later quote closes the second. A
  ditto mark may have a full stop.

### Surnames

- **The suffixes** are Jr, Sr, Jun, Junr, Sen, Senr, Esq, II, III and IV, in capitals or not, with
  or without a full stop. Jr is passed over anywhere after a name's first word, and its capital isn't
  counted, so Jr. after a surname never changes which spellings find the entry.
- **"Smith, John" and the two columns** take the name in their cell. It also ends before a square
  bracket that follows a space, so `Smith [sic]` is Smith, and `Sm[i]th` is read as SMITH. Suffixes
  at its end are left off, but its first word always stays, so `Sen Jr.` is Sen.
- **The third column** follows the given names, so a maiden name in round brackets before its
  surname is passed over, as in `12, Mary, (Jones) Smith`. A column of just `(Smith)` is Smith.
- **"Smith John"** takes the name's first word, so `----- Mary` is read as Mary.
- **"John Smith"** passes over words in round brackets, so `Mary (Jones) Smith` is Smith, and only a
  bracket that's never closed ends the name. Then, if two or more words have a capital, any words
  after the last of those are a note, such as `m. 1850` or `et al`, and are left off. So are
  suffixes, "b.", "d." and "sic", with any marks round them, so long as two words remain. The
  surname is the last word, with any particles such as "van der". There's none if nothing is left,
  as in `(John Smith)`, or if it would be sic or a suffix other than Sen, Jun, Ii and Iv. But
  `Mary -----` is read as Mary.
- **A surname never has half of a pair of brackets,** round or square. A pair round the whole of it
  is left off, so `Mary [Smith]` is Smith. One round a part of it stays, as in `Smit[h]` and
  `(Van) Dyke`, unless more than the bracket was cut off, so `Smit[h?]` is Smith. A bracket that has
  no partner in the line is left out too.

### Dittos

- **A ditto** is a lone double quote, straight or curly, or `do.` or `ditto` in any capitals. The
  quotes round a cell aren't dittos, even if it's empty, as `" "` is. A spreadsheet's `""""` holds
  one. A ditto looks past blank lines for the entry above.
- **It counts as the first word** of the surname's cell. In the third column, that's after any maiden
  name in round brackets.
- **In "John Smith" it counts only as the last word** of the name, as in `Mary Ann do. m. 1850`. So
  `" Jones` and `Mary Jones of do.` are both Jones.

### The net

- **A word** is a run of letters anywhere in the surname's cell, even in its brackets and notes, and
  may have apostrophes and square brackets in it. Jr, dittos and single letters don't count. A word
  is caught even if it has more than 500 codes.
- **Letters in brackets are tried both ways,** where closed brackets, round or square, hold only
  letters and touch a letter outside them. The word counts with all such letters put in, and with all
  left out, as well as in its pieces. So `Johns(t)on` is listed for Johnston and for Johnson.
- **Each word has a group,** whatever its capitals, in the order and the spelling in which the index
  first has it. A group shows its count and the shared codes, and starts closed. The groups, their
  entries and the entries that are set aside show 100 at first, and double on request.
- **Being in the net doesn't count as found,** or under a code, and the net isn't narrowed or
  downloaded.

## How an entry can be missed

No rule can tell every surname from the words around it. These are the known ways in which an entry
that you want can be left out of the table, apart from being ruled out or set aside. The layout is
"Smith, John" unless another is named.

### With no warning

The surname is in another cell or another entry:

- It comes after a comma, as in `Baker, Smith`, or `Tom Jones, witness Smith` in "John Smith".
- An extra comma or semicolon comes before the surname's column, as in `12, Al, Jr., Smith`.
- A spreadsheet's cell has a line break in it, and so becomes two entries.
- The entry follows a vertical tab, a form feed or U+2028, none of which ends the one before it.

The surname isn't written as one plain word:

- It has a scanner's digit in it, as in `Sm1th`.
- It's misread and has letters run on to it, as in `John Smith's Farm` in "John Smith".
- It's misread and has several words, which the net takes one by one. In "Smith John",
  `van der Berg Jan` is listed for Berg, but not for Vanderberg.
- Its brackets hold anything but letters, as in `Johns(t?)on`, or are never closed.
- The spelling takes some of its bracketed letters and not others, and shares no code with either
  way. So Kays misses `(Mc)Kay(s)`.
- It has a prefix that the spelling lacks. O'Brien finds Brien, but Brien doesn't find O'Brien.

A ditto or a quote is misread:

- A family is set under a dash or an indent, as in `—— Tom` or an indented `Mary, 14`.
- The mark is `''`, `〃` or `do` with no full stop, or is a quote that touches a word, as in
  `"Eliza`. None of those is a ditto, so the entry is read by its own letters, if it has any.
- A ditto takes whatever was read on the line above, even a heading or a misread surname. In "John
  Smith", `Mary "` under `John Smith of Boston` is a Boston, and only John is in the net for Smith.
- A cell begins and ends with a ditto mark, as in `" Eliza "`, and is taken to be in quotes.
- A later quote seems to close a ditto mark, as in `" Mary, 14 May"` or `" 14, Smith, Bo, 5'10"`.
- In a line with no tab, a quoted cell has a comma and a space inside each quote, as in
  `" Smith, Cy "`. It's taken for a ditto and split at the comma, which shifts any later columns. Cy
  gets the surname above, though the net lists him for Smith.
- In "John Smith", a ditto is lost wherever a surname would be, as in `Mary " of Boston` or
  `" m. 1850`.
- The surname is Ditto, or Do with a full stop after it, and is taken for a ditto.

### When the search isn't what was meant

- A spelling has no prefix by the rule above, as with Delong, DELONG, O Brien and McDonald, and so
  has no short form.
- `Kelly or Long` in "Also search for" is one name, as the page says below the field. So are names
  that are pasted on separate lines, which the browser joins with spaces.
- A spelling that's typed in front of ten others pushes the last one out, which the page then names.
- Changing Long to DeLong still searches Long, but lets an earlier ruling on Long apply.
- Stepping through an entry replaces the first two spellings, until Back is pressed.
- Narrowing outlasts a "Try" pair, and a printout doesn't say what the list was narrowed to.

### Left to the net

The net lists these under the real surname, as it does under a maiden name or any other word that's
passed over.

| Layout | The entry | Is read as | Because |
|-|-|-|-|
| Any | `Johns(t)on` | Johns | A round bracket ends the name. |
| The second column | `12 (p. 3, col. 2), Smith, Al` | col | The comma in brackets ends a cell. |
| "Smith, John", the columns | `Smith or Smyth`, `Smith Snr` | all of that | A surname may have several words. |
| "Smith, John", the second column | `(Jones) Smith` | all of that | It can't be told from `(Van) Dyke`. |
| "Smith John" | `van der Berg Jan` | van | Only the first word is taken. |
| "John Smith" | `John Smith of Boston` | Boston | No comma follows Smith. |
| "John Smith" | `Mary Ann smith` | Ann | A word with no capital looks like a note. |
| "John Smith" | `Amartya Kumar Sen` | Kumar | Sen looks like a suffix. |
| "John Smith" | `Mary Smith [Jones]` | Jones | It can't be told from `Mary [Smith]`. |
| "John Smith" | `Mary Della Smith` | Della Smith | Della looks like a particle. |
| "John Smith" | `JOHN SMITH M. 1850`, `John Smith M.D.` | M, MD | The note has capitals. |
| "John Smith" | `Mary (Smith)`, `John /Smith/` | Mary, John | Only the given name is left. |
| "John Smith" | `Ann Lee do.` | the surname above | A ditto for a place is the last word. |

## How long it takes

These are the scripts' times for an index of 20,000 different surnames, measured by hand with `stet
profile`. A short form costs about as much as a typed spelling.

- Pasting takes up to a second. It's a second and a half with letters in brackets in every surname,
  and two seconds with some 70,000 different words in the surnames' cells.
- A ruling takes about 60 ms, and so does a keystroke with two spellings. With twelve, a keystroke
  takes 85 ms, or 140 ms with those 70,000 words, or 210 ms when they find every line.
- 20,000 long lines with no commas can take over half a minute in "Smith, John".

## Working on it

    stet test           # runs the tests, of which the page's need Chromium
    stet prove          # proves the claims
    stet release        # writes the site to site/dist, to be served at the top of a site

site/src/views has the parts of the page with their styles, and site/src/app.stet puts those
together. site/src/coding has the rules as plain functions, in these files:

| Job | Files |
|-|-|
| Coding a name | letters, soundex, rule_book, sound_rules, steps, branches |
| Comparing two | matching, comparison, progress, walk, code_map |
| Reading an index | index, layouts, cells, names, brackets, dittos, words, characters |
| Searching it | added, prefixes, search, surnames, rulings, net, whole_search, lists |

A file's tests are beside it. What they share is in each folder's helpers.tests, and in
drawn_entries.tests. Spec functions, plain models, and lists or numbers that a claim or a test writes
again are kept apart from the code on purpose, so that one slip can't change both.

It uses Stet's look, tabs, toasts, tooltips, shortcuts, icons, uploads, data_table, code_view and
zoomable. These parts might have fitted, and were left:

- **tree_view** draws an outline to open and select from, but the map has to show two names on
  shared tracks, and grow with each step. The net's groups have nothing to select, so they're plain
  `<details>`.
- **data_table's groups** fold the rows of one table, but the net would have to make a row of every
  Mary at each keystroke, where a closed group needs only its count.
- **data_table and its pagination** would give each spelling found a whole row, and push the entries
  far down the page, so those are cards, with "Show more" as in the net.
- **combobox's MultiSelect** holds chips, but "Also search for" has to be a text, which is
  searched as it's typed and can be corrected in the middle.
- **diff_view** compares letters, but the ledger lines names up by how they sound.
- **dialog** would ask before the rules or the index are replaced, but a toast with Undo is quicker.
- **panes** suit an app that fills the window, and this page is read from top to bottom.
