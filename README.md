# Auction comparables collector

This command is for appraisers. To value a piece, an appraiser looks at *comparables*, which are
recent auction sales of similar items. Those are spread over several *archives*, which are web
services that list past sales a page at a time.

You give the command a search, the archives to ask and the number of comparables that you want. It
asks all of the archives at once, and prints the newest matching sales in one list. It stops asking
an archive as soon as the dates show that it can't improve the list. If an archive keeps failing, or
you press Ctrl-C, you still get what was found, and you're told which archives were left unfinished.

## Running a search
These commands, run in the project's folder, build the program and try it on three made-up archives.
They need Stet and Python 3. A real archive has to offer the interface that's described below.

    stet build
    python3 demo/archives.py & sleep 1
    tmp/main "cameo vase" --count 4 \
      --archive recent=http://127.0.0.1:8470/recent \
      --archive busy=http://127.0.0.1:8470/busy \
      --archive old=http://127.0.0.1:8470/old
    kill $!

The search prints this:

    Retrying busy in 2s: responded with status 429
    2026-12-09   1,850.00 GBP  Cameo vase with ferns   Marsh, Glass, lot 7    recent
    2026-12-01  12,500.00 GBP  Dragonfly vase          Quill, Glass, lot 112  busy
    2026-11-20   4,200.00 GBP  Cameo vase with irises  Harlow, Glass, lot 41  recent
    2026-10-14   3,100.00 GBP  Landscape vase          Quill, Glass, lot 9    busy
    Found 4 of 4 comparables. No archive has a newer one.

The first line says that one archive asked for a delay, which was honored. Each row of the table has
a sale's date, its price, its title, its house, auction and lot, and the archive that it came from.
Two archives have Harlow's lot 41, but it's listed once. The last line is the *summary*, which says
whether the list is final. The table goes to standard output, and the rest to standard error.

### Everyday options
| Option | What it does |
|-|-|
| `-a`, `--archive NAME=URL` | Searches this archive, under a name that you choose. Repeat it for each one. |
| `-n`, `--count N` | Finds this many sales. The default is 10. |
| `--as-of DATE` | Leaves out sales after this day, which is written YYYY-MM-DD. |
| `--since DATE` | Leaves out sales before this day. |
| `--without WORDS` | Leaves out sales whose titles have these whole words in a row. It can be repeated. |
| `--strike SALE` | Leaves out one sale, whichever archive has it. It can be repeated. |

To strike a sale, give its date, a space, and its house, auction and lot as the table prints them,
as in `--strike "2026-11-20 Harlow, Glass, lot 41"`.

The days from `--since` to `--as-of`, including both, are the *window*. A sale *qualifies* if it's
in the window, and isn't struck, unsold or left out by `--without`. Only a sale that qualifies takes
a place on the list. An unsold lot is one that has no price.

After the table comes the *record*, which names the sales in the window that the list passed over.
With `--count 2 --as-of 2026-11-30 --without irises` in place of `--count 4`, the search above ends:

    Left out (has "irises"): 2026-11-20 Harlow, Glass, lot 41: Cameo vase with irises
    Found 2 of 2 comparables. No archive has a newer one that qualifies.

### Exit codes
The program exits with 0 if the list is final, even if it's short. It exits with 1 if an archive was
left unfinished, 2 for a wrong command line, and 3 if output was lost. After an interrupt it ends by
that signal.

## When an archive is slow or fails
- **Retries.** A page gets 5 attempts (`--attempts`) of 10 s each (`--timeout`). The pause between
  them doubles from 0.5 s to 8 s, or is as long as the archive asks, if that's longer. Over https,
  the TLS handshake may use all of an attempt's time, up to the HTTP client's limit of 25 s.
- **A last try.** With `--last-try`, an archive that uses up a page's attempts is set aside. Its
  last try is due as soon as every other archive has ended, has been set aside at some time, or is
  in a pause whose whole length is more than 8 s. If it could still improve the list, it's asked for
  that page once more, after a line such as `Trying busy one last time`. There's no pause first,
  except for what's left of a delay that it asked for. If the page comes, the archive carries on as
  usual, but isn't set aside again. If not, that was its final attempt.
- **Idle pages** have no sale that their archive hadn't already sent, counting a duplicate as sent.
  After 100 in a row (`--idle-pages`), the archive counts as failed, unless that was its last page.
  A new sale starts the count again, even if it gets no place on the list. A failed attempt doesn't.
- **Stopping early.** If an archive keeps failing, or you press Ctrl-C, the program prints what it
  has, and an `Unfinished:` line for each archive that might have had something better.

## Fine points
- **Ties** on a date go to the archive that's named first, and then by that archive's own order. So
  the list doesn't depend on which archive answers first.
- **Duplicates** are sales of one date whose house, auction and lot each *read the same*. They take
  one place, and the first copy that qualifies is shown, in the order that the archives are named.
- **Reading the same** ignores case, how an accent is encoded, all white space, *invisible*
  characters (Unicode's default ignorable ones), control characters and U+FFFD. Accents, punctuation
  and other spellings still count, so one lot is listed twice if one archive has `Hôtel Drouot`, and
  another `Hotel Drouot` or `Hôtel-Drouot`.
- **A strike** leaves out each sale whose date, house, auction and lot, as the table prints them,
  read the same as your text.
- **An unused strike** is one that matches no sale with a `Left out` line. It may be mistyped, or
  its sale may be outside the window, or further down than the list goes. Each gets a line such as
  `Unused strike: 2026-11-20 Harlow, Glass, lot 14`, in the order given, after the record and before
  any `Unfinished:` lines. That doesn't change the summary or the exit code.
- **A word,** for `--without`, is a run of letters and digits, in any alphabet. Any punctuation or
  spaces may come between the words. Case is ignored, but accents aren't. Invisible characters count
  as not being there, except that a zero-width space (U+200B) parts words. Each Chinese character is
  a word by itself. Other scripts without spaces, such as Thai, aren't split into words.
- **Each archive's copy** of a sale is judged by itself. One that doesn't qualify still counts for
  its archive's order, its dates and its idle pages.
- **An archive is ruled out** when it can't improve the list, as when its dates have gone back past
  `--since`. A list that's full of sales from the `--as-of` day rules out the archives that are
  named after its last sale's, even before they answer.
- **The record** has one line for a sale if it isn't on the list, and a left-out copy of it is in
  the window and comes before the list's last sale. If the list is short, any left-out copy in the
  window is enough. The lines are in the list's order, and each describes the first such copy. The
  reason is the first that applies of `struck`, `unsold` and `has "WORDS"`. If the search stops
  early, the record covers what was read.
- **The summary** of a final list says `that qualifies` or `that qualify` if there's a `Left out`
  line, or if `--as-of`, `--since`, `--strike` or `--without` was given.
- **Wide cells** aren't shortened. A cell of more than 80 columns doesn't count toward the width of
  its column, and pushes the rest of its own row to the right.

[NOTES.md](NOTES.md) has the remaining rules.

## Known limits
- **A search may not end by itself.** An archive that sends new unsold lots without end is never
  idle, so it's asked for more until you interrupt or its dates rule it out.
- **A list can look final when it isn't.** That can happen if an archive's sales are out of order
  beyond the pages that were read, if it misnames `next`, or if its pages shift during the search.
- **Copies that disagree aren't pointed out,** whether on the price or on whether the lot sold. You
  see only the first copy that qualifies.
- **Pages that are sent empty because of `until` count as idle.** So with `--as-of`, an archive may
  be given up on before it reaches the window. A larger `--idle-pages` gets past that.
- **One bad sale ends its archive,** even if it's outside the window. None of its page is used.
- **`--without` can miss a word that only looks the same.** For example, `d'après` doesn't match
  `dʼaprès`, whose apostrophe (U+02BC) is a letter.
- **Very large searches can go wrong.** While huge pages are taken in, other archives can time out.
  An interrupt can lose some or all of a huge list. Hundreds of https archives can use up the limit
  on open files, and are then left unfinished.

## The archives' interface
This is for whoever runs an archive. `GET URL/sales?q=SEARCH` returns the first page of matching
sales, newest first:

    {"sales": [{"date": "2026-11-20", "house": "Harlow", "auction": "Glass", "lot": "41",
                "title": "Cameo vase with irises", "price": 4200.00, "currency": "GBP"}],
     "next": "c2"}

Adding `&cursor=c2` gets the next page. On the last, `next` is null or left out. With `--as-of`,
every request also has `&until=DATE`. An archive may skip the sales after that day, or ignore it.

A page may have any number of sales, even none, in up to 16 MiB, and may be sent with gzip. A price
has at most two decimal places. If it's null or missing, the lot is unsold, and needs no currency.
Every other field of a sale is required.

To ask for a delay, an archive refuses with a `Retry-After` header. That holds seconds, as in `3` or
`3s`, or an HTTP date, which may end in `UTC` or `+0000` in place of `GMT`. A line in which no delay
can be read counts as 60 s, and a blank one asks for nothing. Of several delays, the longest counts.

Those 60 s are a guess, and a reply whose headers can't be read is only a failed connection, which
gets the usual pause. In both cases the archive may be asked again sooner than it wanted.

## What's proved
`stet prove` checks these statements. They rest on some jobs that are only tested, such as working
out how a text reads, and the next section lists those. A proof about what a call returns doesn't
say that it does return, or that it can't panic.

A page is *taken in* once it has come, been decoded and been found to be in order.

**The list,** for any pages in any order:
- It's newest first, with ties in the order of the archives. It's no longer than was asked for, and
  has no sale twice under names that read the same.
- It holds only sales that were taken in and that qualify. Such a sale is only missing if the list
  has another copy of it, or is full of sales that come before it or tie with it.

**The record,** for any pages in any order:
- Each sale in the window that was taken in is on the list or in the record, unless the list is full
  and has no older sale.
- It holds only copies that were taken in, are in the window and don't qualify. It has no sale
  that's on the list, or that's older than all of a full list.
- It's newest first, with ties in the order of the archives.

**Strikes:**
- A copy counts as struck exactly if its text reads the same as a `--strike`.
- An `Unused strike:` line is made for just those strikes that match no sale in the record.

**Ruling an archive out:**
- An archive is only ruled out once it has sent its last page, or its dates are past `--since`, or
  the list is full and nothing that it may still have in the window could get a place.
- An archive that has kept to the order is ruled out as soon as the last date that it sent is before
  `--since`, or another sale of its own on that date would get no place. With `--as-of`, any archive
  is ruled out once a sale of its own on that day would get no place.
- The archives that count as unfinished are exactly those that aren't ruled out. So no other can
  have a better sale in the window that it hasn't sent, if it keeps to the order.

**Paging:**
- Each archive is read once, from its first page, and each later page is asked for by the cursor of
  the one before, even after a last try. Each page that's accepted is taken in whole, unless it's
  out of order.
- No archive is asked for another page once its idle pages in a row have reached the limit.
- However many pages there are, reading only stops when the archive is ruled out, sends its last
  page, fails for good, uses up a page's attempts with no last try left, breaks the order, repeats a
  cursor or reaches the limit of idle pages, or when its task is canceled.

**Retries:**
- Each attempt at a page follows a check that its archive isn't ruled out, and there are no more
  attempts than the limit, apart from a last try. The HTTP client is set not to retry or to reuse a
  connection, and nothing else uses the network.
- The client's limit for connecting is set to that of the whole attempt.
- Each Retry-After line that the client hands over with a refusal is taken in full, or as 60 s if it
  isn't blank and no delay is read in it. A date in it is measured from the reply's Date, or else
  from when the reply is read.
- The pause that's chosen before each usual retry is at least that delay, and no more than 8 s
  unless the delay is longer. Before a last try, it covers whatever is left of the delay, provided
  that the monotonic clock doesn't go back.

**Last tries:**
- An archive has at most one in a search, and none without `--last-try`. It's for the page whose
  attempts ran out, and never follows a failure that's for good.

**What's printed:**
- As many rows are made as the list has sales, and as many `Left out` lines as the record has. A
  line is made for each unfinished archive.
- A `Retrying`, `Trying`, `Left out`, `Unused strike:` or `Unfinished:` line has no line break or
  other ASCII control character.
- Once the results are printed, the exit code that's chosen is 0 only if no archive is unfinished
  and no write of the results failed. That leaves out `Retrying` and `Trying` lines.

## What's only tested
Nothing in this section is proved.

- **Names and words.** Tests check how a text reads, which the list, the record, strikes and idle
  pages all depend on. They also check finding the words in a title.
- **The list.** Tests check that a tie within one archive keeps that archive's order.
- **The record.** Tests check which sales of the last sale's day get a line, that none gets two,
  which copy and which reason are given, and that it doesn't depend on which archive answers first.
- **Strikes.** Tests check the text that a `--strike` has to match, and that one copy's row reads
  the same as every other copy's. They also check the order of the unused strikes, and their number
  if one is repeated.
- **Paging.** Tests check building the URL, with its `until`, decoding and accepting the reply, and
  which failures are for good. They also check that only an interrupt, or being ruled out, cancels a
  task or ends the wait for a last try early.
- **Retries.** Tests check that an attempt is just one request, that a slow TLS handshake gets the
  attempt's time, and that the pause doubles. They also check that the program really waits as long
  as it chose to, before a retry or a last try.
- **Retry-After.** Tests check parsing it and the Date header, including the forms with `s`, `UTC`
  and `+0000`, and splitting several delays that share a line. They also check that the client hands
  those headers over when the body is broken.
- **Last tries.** Tests check that one waits for the other archives, and is made as soon as they and
  its own delay allow. They also check its `Trying` line, and the reason given after an interrupt.
- **What's printed.** Tests check what the rows and lines say, their order and layout, and that they
  reach the output. They also check control characters that aren't ASCII or are in the table, and
  that the program exits with the code that it chose.
- **The command as a whole.** Tests check reading the command line, interrupts, and asking the
  archives at once, so that one's delay doesn't hold up the others. They also check that a wait is
  cut short when it no longer matters, and that the work keeps in proportion to the number of sales.

## What's checked at run time
The program checks that each archive's sales really are newest first, as far as they're read, that
each page keeps to the interface, and that no cursor is repeated.

## Working on it
A change has to pass `stet prove --thorough`, and then `stet test --thorough --scripts`.

In src/, collector.stet pages through the archives, retries.stet makes the attempts at one page, and
last_tries.stet sets an archive aside and asks it once more. archives.stet speaks HTTP, search.stet
keeps what's been found and decides who is ruled out, and report.stet words the results.

The tests in src/scenes/ and src/main.tests run the whole command against fake archives that are
slow, busy or broken and that cut their pages anywhere. They interrupt it and make its calls fail,
and compare it with a model that reads everything. test/run.py runs the built program on real
sockets, with refusals whose bodies are broken, hang-ups, https with slow handshakes (for which it
needs `openssl`), a page that's too large, a real Ctrl-C, pages of 100,000 sales, a record of 40,000
lines and 100 last tries in one search.
