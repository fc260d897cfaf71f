# Auction comparables collector

Searches several auction archives at once, and prints the newest matching sales. It stops asking an
archive as soon as the dates show that it can't improve the list.

## Running it
Build it with `stet build`, which writes tmp/main. To try it on three made-up archives:

    python3 demo/archives.py & sleep 1
    tmp/main "cameo vase" --count 4 \
      --archive recent=http://127.0.0.1:8470/recent \
      --archive busy=http://127.0.0.1:8470/busy \
      --archive old=http://127.0.0.1:8470/old
    kill $!

It prints the sales to standard output, and the rest to standard error:

    Retrying busy in 2s: responded with status 429
    2026-12-09   1,850.00 GBP  Cameo vase with ferns   Marsh, Glass, lot 7    recent
    2026-12-01  12,500.00 GBP  Dragonfly vase          Quill, Glass, lot 112  busy
    2026-11-20   4,200.00 GBP  Cameo vase with irises  Harlow, Glass, lot 41  recent
    2026-10-14   3,100.00 GBP  Landscape vase          Quill, Glass, lot 9    busy
    Found 4 of 4 comparables. No archive has a newer one.

- **Ties** on a date go to the archive that's named first, and then by that archive's own order. So
  the list doesn't depend on which archive answers first.
- **Duplicates** have exactly the same date, house, auction and lot. They take one place, and the
  copy from the archive that's named first is shown.
- **Retries.** A page gets 5 attempts (`--attempts`) of 10 s each (`--timeout`). The pause between
  them doubles from 0.5 s to 8 s, or is as long as the archive asks, if that's longer.
- **Idle pages** have no sale that their archive hadn't already sent, by the rule for duplicates.
  After 100 in a row (`--idle-pages`), the archive counts as failed, unless that was its last page.
  A new sale starts the count again, even if it gets no place on the list. A failed attempt doesn't.
- **Stopping early.** If an archive keeps failing, or you press Ctrl-C, it prints what it has, and
  an `Unfinished:` line for each archive that might have had something better.
- **Wide cells.** Nothing is shortened. A cell of more than 80 columns doesn't count toward the
  width of its column, and pushes the rest of its own row to the right.

It exits with 0 if the list is final, even if it's short, 1 if an archive was left unfinished, 2 for
a wrong command line, and 3 if output was lost. After an interrupt it ends by that signal.

## The archives' interface
`GET URL/sales?q=SEARCH` returns the first page of matching sales, newest first:

    {"sales": [{"date": "2026-11-20", "house": "Harlow", "auction": "Glass", "lot": "41",
                "title": "Cameo vase with irises", "price": 4200.00, "currency": "GBP"}],
     "next": "c2"}

Adding `&cursor=c2` gets the next page. On the last, `next` is null or left out. A page may have any
number of sales, even none, in up to 16 MiB, and may be sent with gzip. Every field of a sale is
required, and a price has at most two decimal places. To ask for a delay, an archive refuses with a
`Retry-After` header. That holds seconds, as in `3` or `3s`, or an HTTP date, which may end in `UTC`
or `+0000` in place of `GMT`. A line in which no delay can be read counts as 60 s, and a blank one
asks for nothing. Of several delays, the longest counts.

Those 60 s are a guess, and a reply whose headers can't be read is only a failed connection, which
gets the usual pause. In both cases the archive may be asked again sooner than it wanted.

## What's proved, and what's tested
### Proved
**The list,** for any pages in any order:
- It's newest first, with ties in the order of the archives. It's no longer than was asked for, and
  has no sale twice.
- It holds only sales from the pages that were taken in. One of those is only left out if the list
  has a copy of it, or is full of sales that rank at least as high. That a tie within one archive
  keeps that archive's order is only tested.

**Dropping an archive:**
- An archive is only ruled out once it has sent its last page, or the list is full and no sale on
  or before its last date could pass any on it. Once it has shown a date, it's only kept while
  another sale on that date would get a place, or if it has broken the order.
- The archives that count as unfinished are exactly those that aren't ruled out. So no other can
  have a better sale that it hasn't sent, if it keeps to the order.

**Paging:**
- Each archive is read once, from its first page, and each later page is asked for by the cursor of
  the one before. Each page that's accepted is taken in whole, unless it's out of order. Building
  the URL, and decoding and accepting the reply, are only tested.
- No archive is asked for another page once its idle pages in a row have reached the limit.
- However many pages there are, reading only stops when the archive is ruled out, sends its last
  page, fails for good, uses up a page's attempts, breaks the order, repeats a cursor or reaches the
  limit of idle pages, or when its task is canceled. Which failures are for good is only tested. So
  is that only an interrupt, or being ruled out, cancels a task.

**Retries:**
- Each attempt at a page follows a check that its archive isn't ruled out, and there are no more
  attempts than the limit. The HTTP client is set not to retry or to reuse a connection, and nothing
  else uses the network. That an attempt is then just one request is only tested.
- Each Retry-After line of a refusal is taken in full, or as 60 s if it isn't blank and no delay is
  read in it. A date in it is measured from the reply's Date, or else from when the reply is read.
  Parsing those headers is only tested, including the forms with `s`, `UTC` and `+0000`. So are
  splitting several that share a line, and that the client hands them over when the body is broken.
- Each retry follows a wait for at least that delay, and for no more than 8 s unless the delay is
  longer. That the pause doubles, and that a wait really takes so long, are only tested.

**What's printed:**
- A row is made for each sale on the list, and a line for each unfinished archive. What they say,
  their order, their layout and that they reach the output are only tested.
- A `Retrying` or `Unfinished:` line has no line break or other ASCII control character. Other
  controls, and those in the table, are only tested.
- Once the results are printed, the exit code that's chosen is 0 only if no archive is unfinished
  and no write failed. That the program exits with it is only tested.

A proof about what a call returns doesn't say that it does return, or that it can't panic.

### Only tested
Besides what's named above: asking the archives at once, so that one's delay doesn't hold up the
others, cutting short a wait that no longer matters, interrupts, reading the command line, and that
the work keeps in proportion to the number of sales.

The tests run the whole command against fake archives that are slow, busy or broken and that cut
their pages anywhere. They interrupt it and make its calls fail, and compare it with a model that
reads everything. test/run.py runs the built program on real sockets, with refusals whose bodies are
broken, hang-ups, https (for which it needs `openssl`), a page that's too large, a real Ctrl-C and
pages of 100,000 sales.

### Checked at run time
That each archive's sales really are newest first, as far as they're read, that each page keeps to
the interface, and that no cursor is repeated.
