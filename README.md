# Auction comparables collector

Searches several auction archives at once, and prints the newest matching sales. It stops asking an
archive as soon as the dates show that it can't improve the list.

## Running it
Build it with `stet build`, which writes tmp/main. To try it on three made-up archives:

    python3 demo/archives.py & sleep 1
    tmp/main "cameo vase" --count 4 \
      --archive recent=http://127.0.0.1:8470/recent \
      --archive busy=http://127.0.0.1:8470/busy \
      --archive old=http://127.0.0.1:8470/old
    kill $!

It prints the sales to standard output, and the rest to standard error:

    Retrying busy in 2s: responded with status 429
    2026-12-09   1,850.00 GBP  Cameo vase with ferns   Marsh, Glass, lot 7    recent
    2026-12-01  12,500.00 GBP  Dragonfly vase          Quill, Glass, lot 112  busy
    2026-11-20   4,200.00 GBP  Cameo vase with irises  Harlow, Glass, lot 41  recent
    2026-10-14   3,100.00 GBP  Landscape vase          Quill, Glass, lot 9    busy
    Found 4 of 4 comparables. No archive has a newer one.

- **Ties** on a date go to the archive that's named first, and then by that archive's own order. So
  the list doesn't depend on which archive answers first.
- **Duplicates** have exactly the same date, house, auction and lot. They take one place, and the
  copy from the archive that's named first is shown.
- **Retries.** A page gets 5 attempts (`--attempts`) of 10 s each (`--timeout`). The pause between
  them doubles from 0.5 s to 8 s, or is as long as the archive asks, if that's longer.
- **Stopping early.** If an archive keeps failing, or you press Ctrl-C, it prints what it has, and
  an `Unfinished:` line for each archive that might have had something better.

It exits with 0 if the list is final, even if it's short, 1 if an archive was left unfinished, 2 for
a wrong command line, and 3 if output was lost. After an interrupt it ends by that signal.

## The archives' interface
`GET URL/sales?q=SEARCH` returns the first page of matching sales, newest first:

    {"sales": [{"date": "2026-11-20", "house": "Harlow", "auction": "Glass", "lot": "41",
                "title": "Cameo vase with irises", "price": 4200.00, "currency": "GBP"}],
     "next": "c2"}

Adding `&cursor=c2` gets the next page. On the last, `next` is null or left out. A page may have any
number of sales, even none, in up to 16 MiB, and may be sent with gzip. Every field of a sale is
required, and a price has at most two decimal places. To ask for a delay, an archive refuses with a
`Retry-After` header, in seconds or as a date.

## What's proved, and what's tested
Proved, for any pages in any order:
- The list is newest first, is no longer than was asked for, and has no sale twice.
- It holds only sales from the pages that were taken in. One of those is only left out if the list
  has a copy of it, or is full of sales that rank at least as high.
- An archive is only ruled out once it has sent its last page, or the list is full and no sale on
  or before its last date could pass any on it. Once it has shown a date, it's only kept while
  another sale on that date would get a place, or if it has broken the order.
- The archives that count as unfinished are exactly those that aren't ruled out.
- Each attempt at a page follows a check that its archive isn't ruled out, and there are no more
  attempts than the limit. Each retry follows a wait for at least the delay that was read from the
  reply. Reading that delay, and that the wait really takes so long, are only tested.

Only tested: reading pages and following cursors, that paging goes on until an archive is ruled out,
asking the archives at once, cutting short a wait that no longer matters, interrupts, and what's
printed. The tests run the whole command against fake archives that are slow, busy or broken, and
compare it with a model that reads everything. test/run.py runs the built program on real sockets.

Checked at run time: that each archive's sales really are newest first, as far as they're read.
