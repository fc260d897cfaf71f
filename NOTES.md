# Notes

## Rules that must always hold
1. I get the newest sales that qualify, newest first, as many as I asked for if there are that many,
   and none that doesn't.
2. No sale is listed twice under names that read the same, even if several archives have it.
3. A strike that's copied from the table leaves out every copy of its sale. Every strike is
   accounted for by a `Left out` or an `Unused strike:` line.
4. No sale in the window is passed over for an older one without my being told.
5. When a search finishes, its list, its record and its unused strikes don't depend on which archive
   answers first.
6. An archive is never dropped while it could still improve my results, unless it fails. It isn't
   asked again, or waited for, once the dates show that it can't.
7. An archive that reaches the limit of idle pages in a row has failed, and isn't asked for another.
   None is given up on for idle pages before that. A sale that doesn't qualify still keeps its page
   from being idle.
8. An archive that asks for a delay isn't asked again before the delay is over, and it doesn't hold
   up the others, except that a last try waits for a pause of up to 8 s. A Retry-After that can't be
   read is never treated as no delay.
9. If an archive keeps failing, or I interrupt, I still get what was found, and I'm told of every
   archive that might have had something better.
10. No archive gets more than one last try in a search. After it, no page of that archive is
    skipped, and none that had already come is asked for again.

## Other rules
### Failures and delays
- **What's retried.** A timeout, a failed connection, a page that broke off, a 408, 425, 429 or 5xx,
  and any refusal with a Retry-After that isn't blank are retried. Each uses up an attempt. A page
  that has no length and isn't whole JSON counts as one that broke off.
- **What ends an archive at once.** Any other status does, including a redirect. So do a certificate
  that isn't trusted, a page that breaks the interface and a repeated cursor. The cursor is the
  reason given even if the same page reaches the limit of idle pages.
- **A refusal whose body is broken** is judged by its status and headers if it's a 4xx or 5xx. Any
  other ends its archive, since the HTTP client then can't say if it had a Retry-After.
- **Retry-After** is ignored with status 200. No delay is too long: the appraiser is told of the
  wait, and can interrupt it. What can be read of a line counts, so "soon, 3" is 3 s, and "soon, 0"
  adds no delay. A line of only control bytes is blank, since the HTTP client turns them into
  spaces. GMT and UTC may be in any case, but the `s` after seconds has to be a small letter. The
  reply's Date may end in UTC or +0000 too, and if it can't be read, our own clock is used.
- **An archive that fails** keeps its earlier pages, but a page is used whole or not at all. The
  archive isn't unfinished if its dates show that it couldn't have improved the final list. One
  whose sales were out of order is, unless the list is full of sales from the `--as-of` day that it
  couldn't pass.

### Last tries
- **When one is made.** When a pause of more than 8 s ends, a last try that isn't yet due waits for
  that archive again, unless that archive has been set aside before. An archive's own delay runs
  while it's set aside. If some is left when its last try is due, a `Retrying` line gives the rest.
  It stays set aside until then, and is then asked even if others are being read again.
- **What follows.** If a last try fails for good, as with a 404, it's reported with no count of
  attempts, and if its request is interrupted, as `interrupted`. If the page comes, the archive's
  earlier idle pages and cursors still count.

### Sales and text
- **Dates and prices.** A sale that's dated in the future comes first, unless it's after `--as-of`.
  A price of 0 is a price. An unsold lot's currency may be missing, null or blank.
- **Case** is ignored by Unicode's default rules, so ß matches SS, but Turkish ı doesn't match I.
- **In a word,** an accent or a vowel sign belongs to the letter before it, whether the two are
  written as one character or not. Signs such as ² and ½ aren't digits. The numeral 〇 counts as a
  Chinese character, but radicals and the repetition mark 々 don't.
- **A strike** is compared with a sale's text as a whole, so it strikes two different sales if their
  names only differ in which field a comma is in. An unused one that was given twice gets two lines.
- **Control characters** are printed as U+FFFD, even in words that I typed. So are a few private-use
  characters, which count as U+FFFD in a name. The direction marks U+200E, U+200F and U+061C are
  dropped from the table and from `Left out` and `Unused strike:` lines, but show as U+FFFD in
  `Retrying`, `Trying` and `Unfinished:` lines. A cell's width is that of what's printed, in
  terminal columns.

### The command line and signals
- **A command line is wrong** if two archives have the same name, or a strike has only spaces after
  its date.
- **An interrupt** is Ctrl-C, SIGTERM or SIGHUP. The search then has 5 s to stop in. If taking in
  the pages that have already come takes longer, which needs a list of millions of sales, the
  program ends with nothing printed. One that comes while the results are being printed ends the
  program at once.
