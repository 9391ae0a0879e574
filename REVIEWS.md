# Reviews

## 2027-01-09, at 34269be

One small bug was found, in the map. No search gave an answer that README.md's rules forbid.

### What was tried

All of it was on the built page, in Chromium. Phones and touch were emulated.

- The ticket's cases, and some 50 odd spellings: stacked prefixes, other apostrophes and accents.
- 200 drawn rule books, indexes, spellings and rulings, against a model that was written for this
  review. The verdicts, the map's codes, the short forms, the table, the counts and the net all
  agreed, and so did the download, which was read in every tenth.
- Dittos and quotes in the layouts, the gaps that README.md names, and indexes of 20,000 lines.
- Back, reloads, odd addresses, Undo after Undo, two tabs, full storage, and files that have a byte
  order mark or aren't UTF-8.
- The map at widths from 320 to 1280 pixels, and swipes on it.

### Bugs

1. **On a large phone held sideways, the map's labels start too small to read.**
   - Input: a phone's screen of 915 by 412 pixels. Press "Washington & Wiggins", and open the tab
     "Sound rules".
   - Right: labels of about 12 pixels, as at 844 by 390. The ticket asks that they start readable on
     a phone, and README.md says that there the map "starts zoomed in far enough to read".
   - Seen: the map starts whole, and its smallest labels are 8 pixels. They're 9 for Schwarz and
     Swartz, and 7 for Wojciechowski and Voychehovsky. It's much the same at 932 by 430.

### For the owner to decide

Each of these was seen, and could hurt a user. None is counted as a bug, since it follows a stated
rule or an owner could have wanted it. The layout is "Smith, John" unless another is named.

README.md doesn't warn of these:

1. **A letter in round brackets loses the entry.** `Johns(t)on, Al` isn't found by Johnson or by
   Johnston, isn't in the net and isn't set aside. The page says that no entry shares a code. So it
   is with `Thom(p)son` and `M(a)cDonald`, though `Johns[t]on` is found. Indexers often write
   variants this way, so this is the one most worth mending.
2. **"Also search for" doesn't say how it read a spelling,** as the first two fields do.
   `Kelly; Long`, `Kelly or Long`, or those two pasted on separate lines, is searched as one name.
   In the ticket's index, the page then says that no entry shares a code. Иванов is dropped unnamed.
3. **Long lines with no commas freeze the page until the layout is changed.** Opening 20,000 lines
   like `Eve Fischer son of Alice and John Jager married Jane Nowicki daughter of Elizabeth Abbott
   by Rev Edward Rodgers 1896` took 37 seconds. An edit of the rules then took 42, and a reload 43.
   In "Smith John" the same index takes under a second.
4. **Narrowing outlasts a "Try" pair.** Narrow the sample's list to Samuel, and press "Schmidt &
   Smith". The summary says that 5 are found, but the table and the download have none.
5. **On a phone, a tall map can start with no shared code in view.** At 360 by 740, Schwartzchild
   and Swarzschild show 10 of their 32 codes, and none of the 4 that they share.
6. **An entry that begins with `=`, `+`, `-` or `@` is downloaded with a `'` before it,** as in
   `'- Smith, Bo`. That keeps a spreadsheet safe, but README.md says "as it's written".

README.md names these:

7. **Entries keep their prefixes.** Brien and Long give no sign of `O'Brien, Nora` or
   `DeLong, Paul`, even in the net, though Berg nets `van der Berg, Piet`.
8. **A prefix counts only as the ticket writes it.** `O Brien`, `O´Brien`, `OʼBrien`, `De-Long` and
   `VanderBerg` get no short form, and nothing says so.
9. **A tenth added spelling pushes out a short form.** With O'Brien and nine others, the ticket's
   index gives 3 entries. With ten it gives 1, and the page says that Brien isn't searched.
10. **A misread ditto loses a family in silence.** Under `Smith, John`, Smith doesn't find or net
    `'' Mary`, `〃 Ann`, `do Jane` or `"Eliza`, nor `", Eliza` after a line `Page 12`. In "John
    Smith" it misses `Mary "` under `John Smith of Boston`. `Ditto, John` isn't found by Ditto.
11. **The net misses some misread surnames in silence.** Smith misses `Smith[sic], Ann` and
    `Baker, Smith`. In "Smith John", McDonald misses `Mc Donald Hugh`, and Delong `De Long Paul`.
12. **"Restore starter rules" and then a reload loses the society's rules for good,** unless they
    were downloaded. It takes one press, and nothing asks first.
