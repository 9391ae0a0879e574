# How Surnames Sound Alike

A page for the help desk of a genealogical society. It steps two spellings of a surname through
Soundex and through the society's own branching sound rules, shows where they meet or part, and
searches a pasted index for every code that they give. It runs in the browser, with no server.

It's written in Stet, whose pages are experimental. It has been tried only in Chromium.

## Using it

1. **Type two spellings,** or try one of the pairs. Each method's tab says whether they match, and
   by which codes. The address holds the spellings, so a comparison can be bookmarked, and Back
   restores them after trying a pair or stepping through an entry.
2. **Step through them** with Replay, the slider, the arrow keys or a click on a column. The ledger
   lines up the letters, and the map shows the codes forking. "Go to where they part" rewinds to the
   first step after which the codes so far rule out a match.
3. **Edit the sound rules** under their tab. A line such as `CH = K or SH` has two readings, `KN-`
   applies only at the start of a name, `-MB` only at the end, and `silent` writes nothing. To
   leave that field by the keyboard, press Escape and then Tab.
4. **Paste an index,** with one entry on each line, and say where the surname is. The entries that
   share a code are listed with those codes, and can be downloaded or stepped through. Below them
   are any that the safety net has caught, to check by eye.
5. **Add the family's other spellings** in "Also search for", and **rule out other families** in the
   list of spellings found. "New visitor" clears them for the next person. A spelling such as O'Brien
   is also searched without its prefix.

The rules and the index are kept in the browser. The starter rules and the sample index were made
up for this page, and a society will want its own. The page warns while the index has any of the
sample's entries. A rule book that has been saved here is never changed by newer starter rules, until
someone presses "Restore starter rules".

Opening a file, restoring the rules or clearing the index offers Undo, which in turn offers Redo.
The offer lasts 20 seconds for the index, and for the rules until it's dismissed. A reload ends it,
and so does a change to that text in another tab, so download the rules to keep a copy. A browser
that crashes can also lose the latest edits. A paste over the rules can't be undone once the method's
tab has been changed.

## Searching for a whole family

Two spellings are the same when they're read as the same letters, as O'Byrne and Obyrne are.

### More spellings

"Also search for" takes spellings with commas, semicolons, slashes or tabs between them. Each is
searched like the first two, by both methods and in the net, and its codes join those to look under.
The comparison and the field's text don't change.

- Spaces don't separate spellings, because of van der Berg. So `Kelly or Long` is one name, and so
  are names that are pasted on separate lines, which the browser joins with spaces. Below the field,
  the page says how it read each searched one that has anything but the letters A to Z.
- One that's blank, or repeats an earlier spelling, is ignored. The first ten that are left are
  searched, of up to 60 characters each, not counting spaces at their ends. One that's typed in front
  of ten others pushes the last out.
- One that's too long takes none of the ten places, and a shorter way of writing it is still searched.
  One with no letters that can be coded, such as Иванов or 12, takes no place either.
- The page names any that those limits leave out, and any with no letters that can be coded. It also
  names any that the sound rules refuse, which Soundex still searches.
- While any is searched, the table and the download have the column "Shares with others". It names
  each that the entry matches, with the shared codes. Those that share the same codes are named
  together in the table, and one by one in the download. Narrowing goes by those codes and not by
  those names, so that narrowing to Burns doesn't keep every Byrnes.
- An entry that only these find is stepped through as the second spelling, beside the earliest that
  it matches. Those two take the place of the first two spellings, until Back is pressed.

### Without a prefix

Clerks often dropped prefixes, so each searched spelling's short form is searched too, and the page
names those below "Also search for". The field's text and the comparison don't change.

- **The prefixes** are O' and D', with a straight or curly apostrophe, and Da, De, Del, Della, Den,
  Der, Di, Du, La, Le, Ten, Ter, Van and Von, in any capitals. One of those words counts only before
  a space, or when it ends in a small letter and a capital follows. So De Long and DeLong have a
  prefix, but Delong, DELONG and McDonald don't. If two fit, as in `DeL Rio`, the longer is taken.
- **The short form** is what's left when each prefix at the start is taken off in turn, so long as
  letters remain. `van der Berg` gives Berg, `De La` gives La, and Van and `O'` have none.
- **It's always searched,** and takes none of the ten places. So adding a spelling at the end of
  "Also search for" never takes an entry out of the table. Short forms come after the typed
  spellings, in their order, and one that repeats a searched spelling is ignored. It's never split.
- **One that's also typed past the tenth place** is still a short form, and isn't named as not
  searched. So it can be ruled out, and gives no short form of its own.
- **A repeat still gives its short form,** since its letters are being searched. Otherwise, typing
  Delong in front of DeLong would lose the Longs. One that the limits leave out gives none.
- **A short form can be ruled out,** unless it's typed too and has a place. Its codes are still
  searched.
- **Entries keep their prefixes,** so O'Brien finds Brien, but Brien still doesn't find O'Brien.

### The spellings found

Above the table, each found surname is listed once, as the index first writes it, with its count and
shared codes. The largest count comes first, and ties keep the index's order. A ditto counts under
the surname that it takes. They're shown 24 at first, and then more on request.

- **Ruling one out** takes its entries from the table and the download, and the summary counts them
  apart. It keeps its place and its count, and is marked. The counts under the codes still include
  its entries, and the page doesn't say that no entry shares a code.
- **The net loses nothing** by a ruling. It also lists a ruled-out entry under any word in its
  surname's cell that shares a code and isn't ruled out, so `Brown (Byrne), Mary` isn't lost with the
  Browns. A word whose ruling is waiting isn't ruled out.
- **A typed spelling that's being searched can't be ruled out.** An earlier ruling on it waits until
  that's no longer so. The list says so, and that ruling can be dropped meanwhile.
- **Rulings outlast changes** to the spellings, the index, the layout and the rules. One whose
  surname isn't found is still shown, last, with no entries, and can be brought back.

### One visitor at a time

The address holds the added spellings and the rulings, so a reload, a bookmark and stepping through
an entry all keep them. A "Try" pair clears them. "New visitor" clears them and both spellings, and
keeps the index, the rules and the method. One Back undoes either. A ruling isn't a step of its own,
so Back from stepping through an entry returns to the rulings as they were before that.

While no spelling with letters is being searched, the page asks for one, and doesn't say that no
entry shares a code.

## How an entry's surname is found

No rule can tell every surname from the words around it, so the page keeps to these. An entry is
shown and downloaded as it's written, except that the download puts a `'` before one that begins with
`=`, `+`, `-` or `@`. The download's last column has its surname.

- **Cells** are split at tabs, or in a line with no tab, at commas and semicolons outside quotes. A
  name begins at its cell's first letter, and ends at a comma, a semicolon, a slash, a digit or an
  opening round bracket.
- **A straight quote that stands alone** outside quotes is a ditto mark, and doesn't stop a comma or
  a semicolon from ending its cell, so `" 14, Smith, Bo, ", Salem` has five cells. The exception is when
  the next quote closes it, by coming straight after anything but a space, a comma or a semicolon, as
  in `" May 4, 1850"`. Two that stand alone in one cell are a pair, as in `" "`, and no later quote
  closes the second. A quote that touches its text isn't a ditto mark, but one may have a full stop.
- **The suffixes** are Jr, Sr, Jun, Junr, Sen, Senr, Esq, II, III and IV, in capitals or not, with
  or without a full stop. Jr is passed over anywhere after a name's first word.
- **"Smith, John" and the two columns** take the name in their cell. It also ends before a square
  bracket that follows a space, so `Smith [sic]` is Smith, and `Sm[i]th` and `[Smith]` are read as
  SMITH. Suffixes at its end are left off, but its first word always stays, so `Sen Jr.` is Sen.
- **The third column** follows the given names, so a maiden name in round brackets before its
  surname is passed over, as in `12, Mary, (Jones) Smith`. A column of just `(Smith)` is Smith.
- **"Smith John"** takes the first word of the name in the first cell.
- **"John Smith"** reads the name in the first cell, but passes over words in round brackets, so
  `Mary (Jones) Smith` is Smith. Only a bracket that's never closed ends the name. Then, if two or
  more words have a capital, any words after the last of those are a note, such as `m. 1850` or
  `et al`, and are left off. So are suffixes, "b.", "d." and "sic", with any marks round them, so
  long as two words remain. The surname is the last word, with any particles such as "van der".
- **A surname never has half of a pair of brackets,** round or square. A pair round the whole of it
  is left off, so `Mary [Smith]` is Smith. One round a part of it stays, as in `Smit[h]` and
  `(Van) Dyke`, unless more than the bracket was cut off, so `Smit[h?]` is Smith. A bracket that has
  no partner in the line is left out too. None of that changes its letters.

Words that are passed over or left off don't find an entry, so Jones only lists that Mary in the
net. An entry with nothing left, such as `(John Smith)`, is set aside to check by eye. In "John
Smith", so is one whose surname would be sic or a suffix, apart from Sen, Jun, Ii and Iv, which are
surnames too.

These rules have limits, and an entry that's misread is left to the net. In "John Smith":

- `John Smith of Boston` is read as Boston unless a comma follows Smith.
- `Mary Ann smith` is read as Ann, since smith looks like a note. It's Ann with a Jr. too, whose
  capital isn't counted, so that Jr. never changes which spellings find an entry.
- `Amartya Kumar Sen` is read as Kumar, since Sen looks like a suffix.
- `Mary Smith [Jones]` is read as Jones, just as `Mary [Smith]` is read as Smith.
- `Mary Della Smith` is read as Della Smith, since Della looks like a particle.
- `JOHN SMITH M. 1850` and `John Smith M.D.` are read as M and MD, since those have capitals.
- `Mary -----`, `Mary (Smith)` and `John /Smith/` are read as their given names.

In the other layouts:

- "Smith John" reads `van der Berg Jan` as van, and `----- Mary` as Mary.
- "Smith, John" and the columns read all of `Smith or Smyth` or `Smith Snr` as one surname. So they
  do `(Jones) Smith`, except in the third column, since it can't be told from `(Van) Dyke`.

### The safety net

An entry that isn't found is listed to check by eye when any word in its surname's cell shares a code
with any searched spelling, by either method.

- **The cell** is the first, or the chosen column, with its brackets and notes. For this, a comma or
  a semicolon in closed round brackets doesn't end a cell.
- **A word** is a run of letters, which may have apostrophes and square brackets in it. Jr, dittos
  and single letters don't count. A word is caught even if it has more than 500 codes.
- **Letters in brackets are tried both ways,** where closed brackets, round or square, hold only
  letters and touch a letter outside them. The word counts with all such letters put in, and with all
  left out, as well as in its pieces. So `Johns(t)on` is listed for Johnston and for Johnson, though
  its surname is read as Johns, and `Smith[sic]` is listed for Smith.
- **Each word has a group,** whatever its capitals, in the order and the spelling in which the index
  first has it. A group shows its count and the shared codes, and starts closed. Groups and their
  entries are shown 100 at first, and then more on request.
- These entries aren't counted as found or under a code, and aren't narrowed or downloaded. While
  there are any, the page doesn't say that no entry shares a code.

The net still misses these, with no warning:

- A surname in another cell, as in `Tom Jones, witness Smith`, or `Baker, Smith` in "Smith, John".
- A misread surname of several words, which is caught only word by word. In "Smith John",
  `van der Berg Jan` is listed for Berg, but not for Vanderberg.
- A misread surname with letters run on to it, as in `John Smith's Farm`.
- A spelling that takes some of a word's bracketed letters and not others, and shares no code with
  either way. So Kays misses `(Mc)Kay(s)`.
- Brackets that hold anything but letters, as in `Johns(t?)on`, or that are never closed.
- A dittoed entry under a misread one. Under `John Smith of Boston`, `Mary "` is a Boston, and only
  John's cell has Smith in it.
- A family under a dash or an indent, as in `—— Tom` or an indented `Mary, 14` under `Smith, Al`.
- An extra comma or semicolon before the surname's column, as in `12, Al, Jr., Smith`.
- A scanner's digit, as in `Sm1th`.
- An entry after a vertical tab, a form feed or U+2028, which don't end the one before it. A
  spreadsheet's cell with a line break in it becomes two entries.

### Dittos

A dittoed entry takes the surname of the entry above it, past any blank lines, and is then searched
like any other. If that entry has no surname, or there's none, it's set aside to check by eye.

- **A ditto** is a lone double quote, straight or curly, or `do.` or `ditto` in any capitals. Dashes
  aren't dittos. Nor are `Do` with no full stop, the quotes round a cell, or an empty quoted cell,
  even `" "`. A spreadsheet's `""""` holds one.
- **It counts as the first word** of the surname's cell. In the third column, that's after any maiden
  name in round brackets.
- **In "John Smith" it counts only as the last word** of the name, as in `Mary Ann do. m. 1850`. So
  `" Jones` and `Mary Jones of do.` are both Jones.

Dittos are still misread in these ways:

- Other marks, such as `''`, `〃` and `do` with no full stop, aren't dittos, and nor is a quote that
  touches a word, as in `"Eliza`. Such an entry is read by its own letters, with no warning if it has
  any, and the dittos under it follow it.
- A cell that begins and ends with a ditto mark, such as `" Eliza "`, is taken to be in quotes.
- In a line with no tab, a quoted cell that has a comma and a space inside each quote, such as
  `" Smith, Cy "`, is taken for a ditto and split at the comma. Cy gets the surname above, and Smith
  only lists him in the net. Any later columns are shifted, and the net can't catch a surname in those.
- A ditto mark is taken for an opening quote if the next quote follows anything but a space, a comma
  or a semicolon, as in `" Mary, 14 May"` or `" 14, Smith, Bo, 5'10"`.
- In "John Smith", a ditto is lost wherever a surname would be, as in `Mary " of Boston` or
  `" m. 1850`, and the net can't catch it. One that stands for a place, as in `Ann Lee do.`, is taken
  for the surname, and then Lee is only in the net.
- The surname Ditto, and Do with a full stop after it, are taken for dittos, and aren't in the net.
- A ditto takes whatever was read on the line above, even if that's a heading.

## The rules that it keeps

### Proved

These hold for every input, by the claims in site/src. They share these limits:

- They're about the answers that the page works out. Passing in the right values and drawing the
  answers are only tested. "The table" means the whole list of entries, before it's narrowed.
- They start from a name's letters, A to Z. Turning what's written into those is only tested.
- Finding an entry's surname, its cell and the words in that is only tested, and so is telling a
  ditto or a prefix. So an entry that's misread can still be missed with no warning, as
  `Johns(t?)on` is by Johnston. "How an entry's surname is found" has more such cases.
- A spelling or a surname that the sound rules refuse, for having too many codes, is searched by
  Soundex alone.

#### Coding and comparing

- **Every Soundex code is exactly one letter and three digits.** Every name with a letter gets one.
  It has the name's initial and the digits that American Soundex gives it, and the steps show each
  letter and write just that code. The reason that each step gives is only tested, and so is our
  reading of Soundex, on the National Archives' examples.
- **The longest matching sound rule always applies first.** A name is read from the left, each
  letter once, and no rule that fits at a step is longer than the one that's used. Between rules of
  one length, one for the start wins, and then one for the end. The rule book never holds two rules
  that still tie.
- **All of a rule's readings are followed.** A name has every code that can be made by taking one
  reading at each step, apart from an empty one, and no other. Each is listed once, and the list is
  never cut short. A name is refused only if it has more than 500 codes after one of its steps, and
  then it always is.
- **The rule book is read as it's written.** A well-formed line gives a rule for each of its letter
  groups, with that group's place in a name and that line's readings. Each such rule is kept, or is
  reported as a repeat. Any other line that isn't blank is reported, and no rule comes from anywhere
  else. Ignoring notes and capitals, and which mistake is named, are only tested.
- **Two names are offered as a match only when they share a code,** and always when they do, unless
  one is refused. The match has all the codes that they share, and no others.
- **Stepping takes each step of each name once, in order.** Names are said to meet or run together
  only while they have a code in common so far, or both may have written nothing yet. Which steps
  are put side by side is only tested.
- **Two names that don't match are marked as parting once, and two that match never are.** The mark
  is at the first step after which no code could be shared. That goes by what has been written and
  which name has ended, and not by the letters that are left.
- **The map's lines are the two names' codes and no others,** and a line is shared only if both
  names have it. Where the stations go, when they're reached, and when a map is too large are only
  tested.

#### What's searched for

- **No piece of "Also search for" is left out in silence.** Each that isn't blank is searched, or is
  named as over a limit or as having no letters from A to Z, or repeats one of those or one of the
  first two spellings. The places go to the first ten that are different and within 60 characters,
  and none is left out for a limit that it's within. Splitting the field into its pieces, saying how
  they're read, and naming those that the sound rules refuse are only tested.
- **Each searched spelling's short form is searched,** however full the list is, and nothing is
  searched twice. It takes no typed spelling's place, it isn't named as past the tenth, and it can be
  ruled out. The short forms' order is only tested.
- **When no spelling has a short form, only what's typed is searched.** That the table, the net and
  the download are then as they were before there were short forms is only tested.

#### What's found

- **Each line of an index that isn't blank is one entry,** with its number and all of its text but
  the spaces at its ends. Its codes are those that the two methods give its surname. It's set aside
  to check by eye if either method gives it none, and for no other reason.
- **A dittoed entry has the surname of the entry above it,** so the same spellings find both. If
  it's the first, it has none. Any other entry's surname comes from its own line alone.
- **An entry whose surname shares a code with a searched spelling is found, once.** It's listed with
  every code that it shares, under each spelling that has that code, and with no others. That goes
  for the two spellings, the added ones and the short forms, and nothing else is searched for.
- **An entry that's found is in the table or is counted as ruled out, and never both.** It's out if
  its own surname has been ruled out, and for no other reason. That ruling waits while the surname
  is typed and is being searched.
- **Each found surname is listed once, as it's first written, with the number of its entries.** The
  counts add up to all that were found, and the largest comes first. A ruled-out surname that isn't
  found is listed too, with no entries. The order of ties and the codes beside a surname are only
  tested.
- **Adding a spelling at the end of "Also search for" never takes an entry out of the table.** Nor
  does another change to the spellings, so long as each earlier one is still searched, and each that
  was typed is still typed. So an entry can leave when a spelling that's typed in front pushes another
  out of the ten. And changing Long to DeLong still searches Long, but lets an earlier ruling on Long
  apply.
- **An entry is never left out in silence when a word in its surname's cell shares a code with a
  spelling.** It's in the table, or it's in the net under that word with that code, or both its
  surname and that word are ruled out. The net lists no other entries or codes. That an entry is
  under a word only once is only tested.
- **The count under a code is the number of entries that have it by that method,** ruled out or not.
  Each code of any searched spelling is there once, and says which of the first two have it.

#### Failures

- **No spelling, rule book or index can cause a panic,** which is an error that stops part of the
  page. That covers reading, coding, comparing, searching, casting the net, stepping, laying out
  the map, finding one of its stations, and saying how two names stand. It doesn't cover taking a
  long time or running out of memory, or of stack in the map, which stops at codes of 40 symbols.

### Checked otherwise

The build refuses code that sends a request or loads from an address, so the rules and the index
stay in the browser. Links aren't covered, and the address holds the spellings and the surnames
that are ruled out.

Indexes in the views, and those by which a step's explanation finds its rule and its letters, are
checked at run time.

These are tested, on entries that are put together from drawn parts:

- Putting Jr. after the surname in a full name never changes which spellings find that entry, in
  any layout.
- Putting a maiden name in round brackets between the given names and the surname never loses the
  entry for that surname.
- A name with letters in brackets is found or is in the net, both with them all put in and with them
  all left out.
- Each bracket in a surname has its partner.
- A line is split into the cells that it was made from, wherever those have ditto marks.
- An entry with no ditto is read by the surname rules alone, whatever is above it.

The table, the spellings found and the net are also compared with a plain model, on drawn indexes,
spellings and rulings. Some of those spellings have prefixes, and some lists fill the ten places.

The rest is only tested too: turning what's typed into letters, the wording of the explanations, the
table of entries and its download, the address, saving, and all that's drawn.

## What the brief left open

- Soundex is the American kind, in which H and W don't separate two letters with the same digit.
  A prefix such as Van is coded as part of the name, and the index is searched without it too.
- Accents are dropped, ß is SS and þ is TH. Anything else outside A to Z is skipped, and the page
  says how it read the name. A spelling's field takes 60 characters.
- Between rules of one length, one for the start wins, and then one for the end. A letter with no
  rule stands for itself. There are no hidden rules, so even doubled letters are in the rule book.
- A line of the rule book that has a mistake is left out and explained, and the rest still apply.
  `H = none` isn't a mistake, since none is taken as a reading.
- A name whose letters are all silent has no code, and matches nothing. It parts from the other as
  soon as it ends, if not before.
- A spelling with more than 500 codes is refused by the sound rules, and the page says so. An index
  entry with that many, or with no surname, is set aside to be checked by eye.
- The map draws up to 48 codes, of up to 40 symbols. Beyond that they're only listed. On a phone or
  in a narrow window it starts zoomed in far enough to read, at the finished codes, and moves along
  with the steps. "Show all" gives the whole map. That's in any window up to 896 pixels wide, and
  one up to 960 by 480, as a large phone is when it's held sideways. In a larger one it starts whole.
  On a phone, a tall map can start with no shared code in view.
- Narrowing outlasts a "Try" pair, and a printout doesn't say what the list was narrowed to.
- An entry is stepped through beside the first spelling if it matches that, then the second, and then
  an added one. It opens on the sound rules if they match those two, and otherwise on Soundex.
- A list of codes to look under, or of a name's codes so far, shows 20 and offers the rest.
- In the download, a code such as 078 gets a ' before it, so that a spreadsheet keeps its zero.
- An index of 20,000 different surnames took up to a second to search when it was pasted. A keystroke
  then took about 60 ms with two spellings and 85 ms with twelve, and a ruling 60 ms. With some 70,000
  different words in the surnames' cells, pasting took two seconds, and a keystroke with twelve
  spellings 140 ms. When twelve find all 20,000 lines, it's 210 ms. A short form costs about as much as
  a typed spelling. With letters in brackets in all 20,000 surnames, pasting took a second and a half.
  That's the scripts' time, measured by hand with `stet profile`. 20,000 long lines with no commas can
  take over half a minute in "Smith, John".

## Working on it

    stet run --watch    # serves it at http://127.0.0.1:8080
    stet test           # runs the tests, of which the page's need Chromium
    stet prove          # proves the claims
    stet release        # writes the site to site/dist, to be served at the top of a site

It needs Node 22.15 or later. site/src/coding has the rules as plain functions, site/src/views has
the parts of the page with their styles, and site/src/app.stet puts those together.

It uses Stet's look, tabs, toasts, tooltips, shortcuts, icons, uploads, data_table, code_view and
zoomable. These parts might have fitted, and were left:

- **tree_view** draws an outline to open and select from, but the map has to show two names on
  shared tracks, and grow with each step. The net's groups have nothing to select, so they're plain
  `<details>`.
- **data_table's groups** fold the rows of one table, but the net would have to make a row of every
  Mary at each keystroke, where a closed group needs only its count.
- **data_table and its pagination** would give each spelling found a whole row, and push the entries
  far down the page, so those are cards, with "Show more" as in the net.
- **combobox's MultiSelect** holds chips, but "Also search for" has to be a text, which is
  searched as it's typed and can be corrected in the middle.
- **diff_view** compares letters, but the ledger lines names up by how they sound.
- **dialog** would ask before the rules or the index are replaced, but a toast with Undo is quicker.
- **panes** suit an app that fills the window, and this page is read from top to bottom.
