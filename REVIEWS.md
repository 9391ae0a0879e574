# Reviews

## 2027-01-09, at 34269be

One small bug was found, in the map. No search gave an answer that README.md's rules forbid.

### What was tried

All of it was on the built page, in Chromium. Phones and touch were emulated.

- The ticket's cases, and some 50 odd spellings: stacked prefixes, other apostrophes and accents.
- 200 drawn rule books, indexes, spellings and rulings, against a model that was written for this
  review. The verdicts, the map's codes, the short forms, the table, the counts and the net all
  agreed, and so did the download, which was read in every tenth.
- Dittos and quotes in the layouts, the gaps that README.md names, and indexes of 20,000 lines.
- Back, reloads, odd addresses, Undo after Undo, two tabs, full storage, and files that have a byte
  order mark or aren't UTF-8.
- The map at widths from 320 to 1280 pixels, and swipes on it.

### Bugs

1. **On a large phone held sideways, the map's labels start too small to read.**
   - Input: a phone's screen of 915 by 412 pixels. Press "Washington & Wiggins", and open the tab
     "Sound rules".
   - Right: labels of about 12 pixels, as at 844 by 390. The ticket asks that they start readable on
     a phone, and README.md says that there the map "starts zoomed in far enough to read".
   - Seen: the map starts whole, and its smallest labels are 8 pixels. They're 9 for Schwarz and
     Swartz, and 7 for Wojciechowski and Voychehovsky. It's much the same at 932 by 430.

### For the owner to decide

Each of these was seen, and could hurt a user. None is counted as a bug, since it follows a stated
rule or an owner could have wanted it. The layout is "Smith, John" unless another is named.

README.md doesn't warn of these:

1. **A letter in round brackets loses the entry.** `Johns(t)on, Al` isn't found by Johnson or by
   Johnston, isn't in the net and isn't set aside. The page says that no entry shares a code. So it
   is with `Thom(p)son` and `M(a)cDonald`, though `Johns[t]on` is found. Indexers often write
   variants this way, so this is the one most worth mending.
2. **"Also search for" doesn't say how it read a spelling,** as the first two fields do.
   `Kelly; Long`, `Kelly or Long`, or those two pasted on separate lines, is searched as one name.
   In the ticket's index, the page then says that no entry shares a code. Иванов is dropped unnamed.
3. **Long lines with no commas freeze the page until the layout is changed.** Opening 20,000 lines
   like `Eve Fischer son of Alice and John Jager married Jane Nowicki daughter of Elizabeth Abbott
   by Rev Edward Rodgers 1896` took 37 seconds. An edit of the rules then took 42, and a reload 43.
   In "Smith John" the same index takes under a second.
4. **Narrowing outlasts a "Try" pair.** Narrow the sample's list to Samuel, and press "Schmidt &
   Smith". The summary says that 5 are found, but the table and the download have none.
5. **On a phone, a tall map can start with no shared code in view.** At 360 by 740, Schwartzchild
   and Swarzschild show 10 of their 32 codes, and none of the 4 that they share.
6. **An entry that begins with `=`, `+`, `-` or `@` is downloaded with a `'` before it,** as in
   `'- Smith, Bo`. That keeps a spreadsheet safe, but README.md says "as it's written".

README.md names these:

7. **Entries keep their prefixes.** Brien and Long give no sign of `O'Brien, Nora` or
   `DeLong, Paul`, even in the net, though Berg nets `van der Berg, Piet`.
8. **A prefix counts only as the ticket writes it.** `O Brien`, `O´Brien`, `OʼBrien`, `De-Long` and
   `VanderBerg` get no short form, and nothing says so.
9. **A tenth added spelling pushes out a short form.** With O'Brien and nine others, the ticket's
   index gives 3 entries. With ten it gives 1, and the page says that Brien isn't searched.
10. **A misread ditto loses a family in silence.** Under `Smith, John`, Smith doesn't find or net
    `'' Mary`, `〃 Ann`, `do Jane` or `"Eliza`, nor `", Eliza` after a line `Page 12`. In "John
    Smith" it misses `Mary "` under `John Smith of Boston`. `Ditto, John` isn't found by Ditto.
11. **The net misses some misread surnames in silence.** Smith misses `Smith[sic], Ann` and
    `Baker, Smith`. In "Smith John", McDonald misses `Mc Donald Hugh`, and Delong `De Long Paul`.
12. **"Restore starter rules" and then a reload loses the society's rules for good,** unless they
    were downloaded. It takes one press, and nothing asks first.

## 2027-01-09, a second review, at f68c438

One bug was found: entries can be missed with no warning when a line has a ditto mark.

### What was tried

This review looked where the one above didn't, on the built page in Chromium.

- Every step of 200 drawn pairs and rule books, against a model written for this review. At all 651
  steps the letters, the rule's line, the codes so far and the parting agreed. The explanations of
  20 more pairs were read by eye.
- Some 100 odd entries: dittos in other columns, quoted cells, scanning slips and odd line breaks.
- The rule editor with real keys, "Edit line", odd rule lines, downloading the rules and opening them
  again, an index opened as the rules, and a change of rules during Replay.
- Double clicks, fast typing and then Back, rulings with `#`, `%` or `+` in them, and coming Back to
  the page after another tab has saved. Paging, sorting, the print styles and dark mode.
- Indexes of 100,000 and 250,000 lines. They paste in 8 and 15 seconds and outlast a reload, and a
  keystroke in a spelling takes under a second.

### Bugs

1. **A straight ditto mark that shares its cell with other text can give an entry the wrong surname,
   so that it's missed with no warning.** Each input is searched for Smith alone.
   - Input A, in "12, Smith, John", where the month and the trade are dittoed:

         May 3, Jones, Al, farmer, Boston
         " 14, Smith, Bo, ", Salem

   - Input B, in "12, John, Smith": `2, " Jane, Smith, ", Salem`.
   - Input C, in "Smith, John", where the surname and a year are dittoed:

         Smith, Al, 3 May 1850
         " Mary, 14 May "
         " Tom, 2 June 1851

   - Right: Bo is found in A, Jane in B, and all three in C. README.md says that cells are split at
     commas outside quotes, and that "a quote that stands alone is a ditto mark". Its limit for
     `" Eliza "` is about one cell, and these marks are in different cells. With `”` for the marks
     on line 2, A and C come out right.
   - Seen: in A and B the page says that no entry shares a code, and nothing is netted or set aside.
     Salem finds those entries instead. In C only Al is found, and Mary and Tom both get the surname
     Mary. With just one mark, as in `" 14, Smith, Bo, miller, Salem`, the entry isn't found either,
     but it's set aside.

### For the owner to decide

Each of these was seen, and could hurt a user. None is counted as a bug, since it follows a stated
rule or an owner could have wanted it. The layout is "Smith, John" unless another is named.

README.md doesn't warn of these:

1. **A stray paste can lose the society's rules.** Select the rules, paste over them, and look at the
   Soundex tab. After that Ctrl+Z doesn't bring them back, and no Undo is offered.
2. **A family under a dash or an indent is lost in silence.** Under `Smith, Al`, Smith doesn't find,
   net or set aside `—— Tom`, or an indented `Mary, 14`. Printed indexes are often set this way.
3. **One more comma or semicolon loses an entry in silence.** In "12, John, Smith", Smith misses
   `12, Al, Jr., Smith`, and the spreadsheet rows `12,Al; Bo,Smith` and `12;Al, Bo;Smith`. README.md
   says that Jr is passed over, but not that a cell of just `Jr.` counts as the surname.
4. **A scanner's digit loses an entry in silence,** as with `Sm1th`, `Mil1er` and `J0hnson`.
5. **A spreadsheet's cell with a line break in it becomes two entries.** In "12, Smith, John", the
   lines `12,Smith,Al,"will,` and `proved 1850, Salem"` give a Smith and a Salem, and a ditto below
   them is a Salem too.
6. **A vertical tab, a form feed or U+2028 doesn't end an entry.** With one between `Jones, Al` and
   `Smith, Bo`, the page says that no entry shares a code with Smith.
7. **`H = none` and `H = silnet` are accepted as readings.** With the first, Johnson gives JNONENSN
   and doesn't match Jonson by the sound rules.
8. **A narrowed list prints without what it was narrowed to.** Narrow the sample's to Samuel, and the
   printout says "8 of 50 entries found" above "1–2 of 2".

README.md names these:

9. **Stepping through an entry changes the search until Back is pressed.** Smith and Layton find 11
   in the sample. Step through Smyth, and the table and the download have 5, with no Laytons.
10. **More entries are missed in silence.** Smith misses the maiden name in `Jones, Mary (Smith)`,
    and `" Eliza "` under a Smith. In "John Smith" it misses `John Smith's Farm`, and
    `Mary " of Boston` or `" m. 1850` under a Smith.
