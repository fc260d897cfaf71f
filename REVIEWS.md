# Reviews

## 2027-01-06, at 44f6f0f
**No bug was found.** The built program was run against fake archives on real sockets:
- 2,000 drawn searches, with ties, duplicates, windows, left-out sales, empty pages, last tries and
  replies in any order. Each list and record matched a model that was written for this review.
- A page cut off at every byte, with no length, with gzip and in chunks. Each was asked for again.
- Refusals whose bodies stall, are reset or are badly chunked, and odd or huge Retry-After values.
- Last tries that fail, hang, rule out another archive, wait for a delay or are interrupted.
- Odd searches, cursors, URLs, prices, titles and command lines, and a standard error that's full.
- Pages of 16 MiB and a byte more, 20,000 pages (6 s), a list of a million sales (2.5 s) and
  1.4 million left-out sales (2.5 s).

### For the owner to decide
Each of these was seen, and keeps to the rules as they're written, but could hurt. Worst first.

1. **One sale can take two places, or survive its strike, with no warning.** Two archives have the
   same lot of `Hôtel Drouot`, one with ô as one character and one as two. Both are listed, and
   look alike. `--strike` leaves out only one, so the sale has a `Left out (struck)` line and is on
   the list as well. `--without` does treat the two forms alike. A trailing space or an invisible
   direction mark in a house's name also gets a sale listed twice.
2. **A search can still run forever.** An archive sends a new unsold lot of the same day on every
   page, so no page is idle. With `-n 1` it was asked 14,000 times in 3 s, until it was interrupted.
3. **A last try can wait an hour for an archive that it would rule out.** With `-n 2 --attempts 2
   --last-try`, a fails twice, and then has two sales of 2026. Archive b has been read back to 2020,
   and asks for 3,600 s. The last try waits for b. This is the second open question in NOTES.md.
4. **An archive that breaks the order may go unnoticed.** Its first page has a sale of May, and its
   second one of September. With `-n 1`, May's is listed with `No archive has a newer one.` With
   `-n 2` and another archive's sales of June and July, the exit code is 0 or 1, by which is faster.
5. **A soft hyphen (U+00AD), which may not show, splits a word.** With one inside "Reproduction",
   `--without reproduction` keeps the sale. With one in "Afternoon", `--without after` leaves it out.
   Chinese has no spaces between words, so `--without 仿品` keeps `清代仿品花瓶`.
6. **An archive can be asked again too soon.** A 429 with `Retry-After: 4` is retried after 0.5 s if
   its headers then break off, or give two lengths. `Retry-After: 1,000` counts as 1 s.
7. **An interrupt can lose a huge list.** One that came while 50,000 rows waited on a slow pipe left
   18,078 rows, and no `Left out` or `Unfinished:` line. One that came while 5.7 million sales were
   being taken in left only a dump of the tasks. An earlier ticket accepted both.
8. **A sound archive can time out while others' huge pages are taken in.** Twelve each sent 115,000
   sales at once. With `-n 1000000 --timeout 1s --attempts 1`, four were reported as unfinished.
   With the usual timeout or the usual attempts, none was.

Two blemishes in the wording: a summary reads `Found 1000 of 1,000 comparables`, and a page that
stalls under `--timeout 1s` gives `the call's timeout (10 s by default) ran out`.
