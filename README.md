# How Surnames Sound Alike

A page for the help desk of a genealogical society. It steps two spellings of a surname through
Soundex and through the society's own branching sound rules, shows where they meet or part, and
searches a pasted index for every code that they give. It runs in the browser, with no server.

It's written in Stet, whose pages are experimental. It has been tried only in Chromium.

## Using it

1. **Type two spellings,** or try one of the pairs. Each method's tab says whether they match, and
   by which codes. The address holds the spellings, so a comparison can be bookmarked.
2. **Step through them** with Replay, the slider, the arrow keys or a click on a column. The ledger
   lines up the letters, and the map shows the codes forking. "Go to where they part" rewinds to the
   step at which a match became impossible.
3. **Edit the sound rules** under their tab. A line such as `CH = K or SH` has two readings, `KN-`
   applies only at the start of a name, `-MB` only at the end, and `silent` writes nothing.
4. **Paste an index,** with one entry on each line, and say where the surname is. The entries that
   share a code are listed with those codes, and can be downloaded or stepped through.

The rules and the index are kept in the browser. The starter rules and the sample index were made
up for this page, and a society will want its own.

## How an entry's surname is found

No rule can tell every surname from the words around it, so the page keeps to these. An entry is
always shown and downloaded whole.

- **Cells** are split at tabs, or in a line with no tab, at commas and semicolons outside quotes. A
  name begins at its cell's first letter, and ends at a comma, a slash, a digit or a round bracket.
- **The suffixes** are Jr, Sr, Jun, Junr, Sen, Senr, Esq, II, III and IV, in capitals or not, with
  or without a full stop. Jr is passed over anywhere after a name's first word.
- **"Smith, John" and the two columns** take the name in their cell. It also ends before a square
  bracket that follows a space, so `Smith [sic]` is Smith, and `Sm[i]th` and `[Smith]` are read as
  SMITH. Suffixes at its end are left off, but its first word always stays, so `Sen Jr.` is Sen.
- **The third column** follows the given names, so a maiden name in round brackets before its
  surname is passed over, as in `12, Mary, (Jones) Smith`. A column of just `(Smith)` is Smith.
- **"Smith John"** takes the first word of the name in the first cell.
- **"John Smith"** reads the name in the first cell, but passes over words in round brackets, so
  `Mary (Jones) Smith` is Smith. Only a bracket that's never closed ends the name. Then, if two or
  more words have a capital, any words after the last of those are a note, such as `m. 1850` or
  `et al`, and are left off. So are suffixes, "b." and "d.", so long as two words remain. The
  surname is the last word, with any particles such as "van der".

Words that are passed over or left off aren't searched, so Jones doesn't find that Mary. An entry
with nothing left, such as `(John Smith)`, is set aside to check by eye.

These rules have limits, and an entry that's misread isn't set aside to check by eye. In "John Smith":

- `John Smith of Boston` is read as Boston unless a comma follows Smith.
- `Mary Ann smith` is read as Ann, since smith looks like a note. It's Ann with a Jr. too, whose
  capital isn't counted, so that Jr. never changes which spellings find an entry.
- `Amartya Kumar Sen` is read as Kumar, since Sen looks like a suffix.
- `Mary Smith [Jones]` is read as Jones, just as `Mary [Smith]` is read as Smith.

## The rules that it keeps

These are proved for every input, by the claims in site/src/coding.

- **Every Soundex code is exactly one letter and three digits.** Every name with a letter gets one,
  it begins with the name's initial, and the steps write just that code. That the digits are the
  right ones is only tested, on the National Archives' examples and against a second method.
- **The longest matching sound rule always applies first.** A name is read from the left, each
  letter once, and no rule that fits at a step is longer than the one that's used.
- **All of a rule's readings are followed.** A name's codes are exactly those that one reading from
  each step can spell, apart from an empty one. The list is never cut short. A name may be refused
  instead, but only if there are more than 500 ways to read it.
- **Two names are offered as a match only when they share a code,** and always when they do. A match
  holds the codes that they share, and has at least one. That the page draws them is only tested.
- **Names that are said to have parted never turn out to match.**
- **An index entry is listed only with codes that it shares with a spelling, and no such code is
  missed.** An entry's codes are those that the two methods give its surname. Finding that surname
  is only tested.

These two are tested, on entries that are put together from drawn parts:

- Putting Jr. after the surname in a full name never changes which spellings find that entry, in
  any layout.
- Putting a maiden name in round brackets between the given names and the surname never loses the
  entry for that surname.

The rest is only tested too: turning what's typed into letters, reading the rule book, ties between
rules, lining the two names up, laying out the map, the counts, saving, and all that's drawn.

## What the brief left open

- Soundex is the American kind, in which H and W don't separate two letters with the same digit.
  A prefix such as Van is coded as part of the name, so try such a name without it too.
- Accents are dropped, ß is SS and þ is TH. Anything else outside A to Z is skipped, and the page
  says how it read the name. A spelling's field takes 60 characters.
- Between rules of one length, one for the start wins, and then one for the end. A letter with no
  rule stands for itself. There are no hidden rules, so even doubled letters are in the rule book.
- A line of the rule book that has a mistake is left out and explained, and the rest still apply.
- A name whose letters are all silent has no code, and matches nothing.
- A spelling with more than 500 codes is refused by the sound rules, and the page says so. An index
  entry with that many, or with no surname, is set aside to be checked by eye.
- The map draws up to 48 codes. Beyond that they're only listed.
- An index of 20,000 lines took from one to one and a half seconds to search when it was pasted,
  depending on its layout, and under a tenth of a second for each change to a spelling. That was
  measured by hand.

## Working on it

    stet run --watch    # serves it at http://127.0.0.1:8080
    stet test           # runs the tests, of which the page's need Chromium
    stet prove          # proves the claims
    stet release        # writes the site to site/dist, to be served at the top of a site

It needs Node 22.15 or later. site/src/coding has the rules as plain functions, site/src/views has
the parts of the page with their styles, and site/src/app.stet puts those together.

It uses Stet's look, tabs, toasts, tooltips, shortcuts, icons, uploads, data_table, code_view and
zoomable. These parts might have fitted, and were left:

- **tree_view** draws an outline to open and select from, but the map has to show two names on
  shared tracks, and grow with each step.
- **diff_view** compares letters, but the ledger lines names up by how they sound.
- **dialog** would ask before the rules or the index are replaced, but a toast with Undo is quicker.
- **panes** suit an app that fills the window, and this page is read from top to bottom.
