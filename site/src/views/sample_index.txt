Abbott, Hannah; marriage 1851; book B, p. 14
Anson, Peter; deed 1838; book 4, p. 203
Baker, Thomas; will 1866; book 2, p. 57
Covalsky, Anna; baptism 1902; St. Casimir's, p. 31
Dickson, Robert; deed 1845; book 6, p. 88
Dixon, Margaret; burial 1871; Oak Hill, lot 40
Fischer, Georg; naturalization 1856; file 112
Fisher, George; will 1890; book 5, p. 9
Gough, Ellen; marriage 1862; book C, p. 71
Hanson, Nils; naturalization 1884; file 530
Jaeger, Wilhelm; naturalization 1854; file 97
Jager, Catharina; baptism 1859; Zion Lutheran, p. 22
Jagger, Joseph; deed 1870; book 11, p. 145
Knoles, Sarah; marriage 1833; book A, p. 102
Knowles, Amos; will 1848; book 1, p. 166
Kowalski, Jan; naturalization 1899; file 871
Laiton, Mercy; burial 1829; Old North, row 3
Lathom, Edward; deed 1852; book 7, p. 310
Lawton, Charles; marriage 1874; book D, p. 5
Layton, Samuel; will 1861; book 2, p. 12
Leighton, Samuel; deed 1836; book 4, p. 77
Lighton, Abigail; marriage 1840; book A, p. 190
Lofton, Isaac; tax list 1850; p. 18
Loxton, Henry; burial 1888; Oak Hill, lot 215
McCormick, Bridget; baptism 1855; St. Mary's, p. 8
Miller, Jacob; deed 1841; book 5, p. 19
Müller, Jakob; naturalization 1839; file 21
Noles, Amos; tax list 1830; p. 4
Nolls, Rebecca; burial 1857; Old North, row 9
Novitsky, Helen; marriage 1921; book H, p. 260
Nowicki, Józef; naturalization 1906; file 1044
Nowitzki, Marta; baptism 1909; St. Casimir's, p. 77
O'Neill, Patrick; marriage 1858; book B, p. 233
Rodgers, Eliza; will 1879; book 3, p. 140
Schmid, Barbara; baptism 1847; Zion Lutheran, p. 3
Schmidt, Johann; naturalization 1849; file 64
Schmitt, Anna; marriage 1853; book B, p. 61
Schneider, Carl; deed 1864; book 9, p. 52
Schwartz, Moses; naturalization 1891; file 702
Schwarz, Heinrich; deed 1857; book 8, p. 131
Shvarts, Rivka; marriage 1912; book G, p. 48
Smith, John; will 1882; book 4, p. 25
Smyth, Honora; burial 1868; St. Mary's, lot 12
Snyder, Charles; tax list 1870; p. 33
Swartz, Henry; will 1893; book 5, p. 118
Thompson, Lydia; marriage 1827; book A, p. 36
Washington, Celia; marriage 1869; book C, p. 184
Wiggins, Enoch; deed 1831; book 3, p. 240
Yager, William; tax list 1860; p. 41
Yeager, William; will 1897; book 6, p. 73
