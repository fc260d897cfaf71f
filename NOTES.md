# Notes

## Open questions
None.

## Rules that must always hold
1. I get the newest sales that qualify, newest first, as many as I asked for if there are that many,
   and none that doesn't. A sale qualifies if it's in the window, and isn't struck, unsold or left
   out by `--without`.
2. No sale is listed twice under names that read the same, even if several archives have it. A
   strike that's copied from the table leaves out every copy of its sale.
3. An archive is never dropped while it could still improve my results, unless it fails. Reaching
   the limit of idle pages counts as failing.
4. An archive isn't asked again, or waited for, once the dates show that it can't.
5. An archive that asks for a delay isn't asked again before the delay is over, and it doesn't hold
   up the others, except that a last try waits for a pause of up to 8 s. A Retry-After that can't be
   read is never treated as no delay.
6. If an archive keeps failing, or I interrupt, I still get what was found, and I'm told of every
   archive that might have had something better. That includes one given up on for idle pages.
7. No archive is asked for another page after the limit of idle pages in a row, and none is given up
   on for idle pages before that. A sale that doesn't qualify still keeps its page from being idle.
8. No sale in the window is passed over for an older one without my being told.
9. When a search finishes, its list, its record and its unused strikes don't depend on which archive
   answers first.
10. No archive gets more than one last try in a search.
11. After a last try, no page of that archive is skipped, and none that had already come is asked
    for again.
12. Every strike is accounted for by a `Left out` or an `Unused strike:` line.

## Other rules
- A timeout, a failed connection, a page that broke off, a 408, 425, 429 or 5xx, and any refusal
  with a Retry-After that isn't blank are retried. Any other status, including a redirect, ends that
  archive at once, and so does a certificate that isn't trusted or a page that breaks the interface.
- A page that has no length and isn't whole JSON counts as one that broke off.
- A 4xx or 5xx is judged by its status and headers, even if its body is broken. Any other refusal
  whose body broke off ends that archive, since the HTTP client then can't say if it had a
  Retry-After.
- Each attempt is one request, on a connection of its own.
- A reply that asks for a delay uses up an attempt, like any other failure.
- No delay is too long to wait for. The appraiser is told of the wait, and can interrupt it.
- A delay runs while its archive is set aside. If some is left when its last try is due, a
  `Retrying` line gives the rest. The archive stays set aside until then, and is then asked even if
  others are being read again.
- When a pause of more than 8 s ends, a last try that isn't yet due waits for that archive again,
  unless that archive has been set aside before.
- An interrupt during a last try's request is reported as `interrupted`, as for any other request.
- A last try that fails for good, as with a 404, is reported with no count of attempts.
- An archive's idle pages in a row, and the cursors that it has used, still count after a last try.
- What can be read of a Retry-After line counts, so "soon, 3" is 3 s, and "soon, 0" adds no delay.
- A Retry-After that comes with status 200 is ignored.
- A Retry-After date is measured from the reply's Date header, or by our own clock if it has none
  that can be read. That header may end in UTC or +0000 too.
- The HTTP client turns control bytes into spaces, so a Retry-After that has nothing else is blank.
- GMT and UTC may be written in any case, but the `s` after seconds has to be a small letter.
- A sale that's dated in the future is taken as the archive gives it, so it comes first, unless
  it's after `--as-of`.
- A page is used whole or not at all. An archive's earlier pages are kept when it fails.
- An archive that failed isn't reported as unfinished if its dates show that it couldn't have
  improved the final list. One whose sales were out of order is, unless the list is full of sales
  from the `--as-of` day that it couldn't pass.
- An archive that repeats a cursor is given up on. That's the reason given even if the same page
  reaches the limit of idle pages.
- Two archives can't have the same name.
- SIGTERM and SIGHUP stop the search as Ctrl-C does.
- After an interrupt, the search has 5 s to stop in. If taking in the pages that have already come
  takes longer, which needs a list of millions of sales, the program ends with nothing printed.
- An interrupt that comes while the results are being printed ends the program at once.
- A cell's width is that of what's printed, in terminal columns.
- A price of 0 is a price. An unsold lot's currency may be missing, null or blank.
- A `--strike` is compared with a sale's text as a whole, so it strikes two different sales if their
  names only differ in which field a comma is in. Spaces alone after its date are a wrong command
  line.
- An unused strike that was given twice gets two lines.
- In a word, an accent or a vowel sign belongs to the letter before it, whether the two are written
  as one character or not. Signs such as ² and ½ aren't digits.
- The numeral 〇 counts as a Chinese character. Radicals and the repetition mark 々 don't.
- The few private-use characters that the table prints as U+FFFD count as U+FFFD in a name.
- Case is ignored by Unicode's default rules, so ß matches SS, but Turkish ı doesn't match I.
- A `Left out` or `Unused strike:` line replaces control characters as the table does, even in the
  words that I typed.
- The summary of a final list says `that qualifies` or `that qualify` if there's a `Left out` line,
  or if `--as-of`, `--since`, `--strike` or `--without` was given.
