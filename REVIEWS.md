# Reviews

## 2027-01-06, at 44f6f0f
**No bug was found.** The built program was run against fake archives on real sockets:
- 2,000 drawn searches, with ties, duplicates, windows, left-out sales, empty pages, last tries and
  replies in any order. Each list and record matched a model that was written for this review.
- A page cut off at every byte, with no length, with gzip and in chunks. Each was asked for again.
- Refusals whose bodies stall, are reset or are badly chunked, and odd or huge Retry-After values.
- Last tries that fail, hang, rule out another archive, wait for a delay or are interrupted.
- Odd searches, cursors, URLs, prices, titles and command lines, and a standard error that's full.
- Pages of 16 MiB and a byte more, 20,000 pages (6 s), a list of a million sales (2.5 s) and
  1.4 million left-out sales (2.5 s).

### For the owner to decide
Each of these was seen, and keeps to the rules as they're written, but could hurt. Worst first.

1. **One sale can take two places, or survive its strike, with no warning.** Two archives have the
   same lot of `Hôtel Drouot`, one with ô as one character and one as two. Both are listed, and
   look alike. `--strike` leaves out only one, so the sale has a `Left out (struck)` line and is on
   the list as well. `--without` does treat the two forms alike. A trailing space or an invisible
   direction mark in a house's name also gets a sale listed twice.
2. **A search can still run forever.** An archive sends a new unsold lot of the same day on every
   page, so no page is idle. With `-n 1` it was asked 14,000 times in 3 s, until it was interrupted.
3. **A last try can wait an hour for an archive that it would rule out.** With `-n 2 --attempts 2
   --last-try`, a fails twice, and then has two sales of 2026. Archive b has been read back to 2020,
   and asks for 3,600 s. The last try waits for b. This is the second open question in NOTES.md.
4. **An archive that breaks the order may go unnoticed.** Its first page has a sale of May, and its
   second one of September. With `-n 1`, May's is listed with `No archive has a newer one.` With
   `-n 2` and another archive's sales of June and July, the exit code is 0 or 1, by which is faster.
5. **A soft hyphen (U+00AD), which may not show, splits a word.** With one inside "Reproduction",
   `--without reproduction` keeps the sale. With one in "Afternoon", `--without after` leaves it out.
   Chinese has no spaces between words, so `--without 仿品` keeps `清代仿品花瓶`.
6. **An archive can be asked again too soon.** A 429 with `Retry-After: 4` is retried after 0.5 s if
   its headers then break off, or give two lengths. `Retry-After: 1,000` counts as 1 s.
7. **An interrupt can lose a huge list.** One that came while 50,000 rows waited on a slow pipe left
   18,078 rows, and no `Left out` or `Unfinished:` line. One that came while 5.7 million sales were
   being taken in left only a dump of the tasks. An earlier ticket accepted both.
8. **A sound archive can time out while others' huge pages are taken in.** Twelve each sent 115,000
   sales at once. With `-n 1000000 --timeout 1s --attempts 1`, four were reported as unfinished.
   With the usual timeout or the usual attempts, none was.

Two blemishes in the wording: a summary reads `Found 1000 of 1,000 comparables`, and a page that
stalls under `--timeout 1s` gives `the call's timeout (10 s by default) ran out`.

## 2027-01-06, at 4ce3017
**One bug was found.** This review looked where the one above didn't, again on real sockets:
- https: slow, broken and untrusted handshakes, 300 archives at once, 3,000 pages, and a TLS helper
  that's killed. Also IPv6, 2,000 archives over http, and a low limit on open files.
- Long waits: replies that take 200 s or come a byte a second, and 70 attempts at one page.
- 3,000 drawn searches over http and https, with random failures and delays, 1,100 of them cut short
  by a signal. Each final list and record matched a model. In the others, every sale that was missed
  belonged to an archive that was named as unfinished. No delay was broken, and no page was skipped.
- Signals to the process group, Ctrl-Z, nohup, a lost terminal, and closed or full outputs.
- 63 odd replies: 1xx first, HTTP/1.0, trailers, gzip in parts, repeated keys and forms of a price.
- 76,000 characters between two words, 3,477 letters in both cases and with their accents apart,
  strikes copied from rows with control characters, and titles and headers made to be slow.
- An archive that gains or loses sales between its pages.

### Bug: over https, a slow archive times out at 10 s, whatever `--timeout` says
- **Input.** An https archive with a trusted certificate has one sale. It's busy, so it takes 12 s
  to take up each connection and answer the TLS handshake, and then sends its page at once. To fake
  it, listen, and sleep for 12 s before Python's `wrap_socket`. Then run
  `tmp/main vase -a x=https://127.0.0.1:PORT --timeout 60s`.
- **The right answer** is that sale after 12 s, and exit code 0. README.md says that `--timeout` sets
  the length of each attempt, and `--help` that it's "how long to wait for each reply". The archive
  answers well within that, so dropping it breaks rule 3. The same archive over http is listed.
- **What it did.** It gave up each attempt after 10 s. After 57.5 s, less than one attempt should be
  allowed, it exited with 1, no sales and `Unfinished: x: timed out, after 5 attempts`. No option
  gets the sale: a last try is cut at 10 s too, and so is a 75 s handshake under `--timeout 300s`.
  A handshake of 9.5 s works, and one of 10.5 s doesn't. A wait after the handshake is fine.

### For the owner to decide
These are besides the eight above. Each was seen, and could hurt. Worst first.

1. **A strike that just misses does nothing, with no warning.** With two spaces after its date, as
   in the table, or one after its lot, the sale stays on the list. The summary still says
   `that qualify`, and the exit code is 0.
2. **Copies that disagree aren't pointed out.** One archive has a lot at 100.00 GBP, and another at
   10,000.00. Only the first is shown. If the first says that it went unsold, the other's price is
   listed, with no `Left out` line.
3. **A list can be called final when it isn't, if the archive slips.** One that writes `next_cursor`
   for `next` is read for one page, and then "The archives have no more." One whose cursor is an
   offset, and that withdraws a sale between two pages, has another sale skipped. Both exit with 0.
   If it gains two sales instead, it can repeat a newer one, and is given up on as out of order.
4. **`--as-of` can lose an archive that honors `until`.** One skips the later sales by sending their
   pages empty. With over 100 such pages it's given up on as idle, before its first sale in the
   window. It's reported as unfinished, and a larger `--idle-pages` is the only way past.
5. **One bad sale ends its archive, even outside the window.** A page has two good sales of 2026,
   and one of 2019 with a null title. `-n 1 --since 2026-01-01` finds nothing, and exits with 1.
6. **Running out of open files loses nearly every https archive.** With a limit of 256 and 300
   archives, 299 were left unfinished, with reasons such as `TLS is turned off here`. With 100
   archives none was. Over http, 100 archives under a limit of 64 were retried, and all were read.
7. **`--without` can miss a word that looks the same.** `d'après` doesn't match `dʼaprès` (U+02BC,
   which is a letter). `Gallé` given in Latin-1 isn't refused: it keeps "Gallé copy", and leaves out
   "Gall stone".

Two more blemishes: a page with `"sales": null` shows the appraiser advice for a programmer
(``give the field an empty default, such as `= []` ``), and a failed handshake adds a line that
starts `Tls.connect was rejected`, which doesn't give the archive's name.
