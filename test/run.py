#!/usr/bin/env python3
# Runs the built program against fake archives over real sockets, for real delays, a real Ctrl-C
# and a large search. Each function whose name starts with test_ is run.
import datetime
import gzip
import itertools
import json
import resource
import signal
import time

from sites import SecureSite, Site, finish, wait_for

PAGE_SIZE = 100
MAX_PAGE_BYTES = 16 << 20
NEWEST = datetime.date(2026, 12, 31)
GZIP = {"Content-Encoding": "gzip"}


# ## Sales and archives that several tests use

def sale(house, number, per_day=10):
    date = NEWEST - datetime.timedelta(days=number // per_day)
    return {"date": str(date), "house": house, "auction": "A1", "lot": str(number),
            "title": "Vase", "price": 1250.5, "currency": "GBP"}


def page(sales, next_cursor=None):
    link = {} if next_cursor is None else {"next": str(next_cursor)}
    return json.dumps({"sales": sales, **link}).encode()


def endless_page(request):
    end = request.cursor + PAGE_SIZE
    return page([sale(request.archive, number) for number in range(request.cursor, end)], end)


# An archive that has no end of sales, ten to a day, from a house of its own name.
def endless(request):
    request.reply(200, endless_page(request))


# An endless archive that refuses the request that has this number.
def refusing(number, status, body=b"", headers=None):
    def answer(request):
        if request.number == number:
            request.reply(status, body, headers)
        else:
            endless(request)
    return answer


# An archive that has just these sales. Its pages are made before they're asked for.
def holding(sales, page_size):
    parts = [sales[at:at + page_size] for at in range(0, len(sales), page_size)]
    pages = [page(part, at + 1 if at + 1 < len(parts) else None) for at, part in enumerate(parts)]
    return lambda request: request.reply(200, pages[request.cursor])


# An archive that sends these sales, and never answers for the page that follows.
def stalling_after(sales):
    first = page(sales, 1)
    return lambda request: request.reply(200, first) if request.cursor == 0 else request.stall()


def lots_and_archives(rows):
    return [row.split()[-2:] for row in rows]


# The lot and archive of each sale that these endless archives have on their first days.
def merged(names, days):
    return [[str(day * 10 + lot), name]
            for day in range(days) for name in names for lot in range(10)]


# ## Retries

def test_delay():
    with Site({"busy": refusing(2, 429, headers={"Retry-After": "2"}), "free": endless}) as site:
        code, rows, messages = site.search("-n", "300")
    assert code == 0 and len(rows) == 300, messages
    assert site.asked_at["busy"][2] - site.asked_at["busy"][1] >= 2


def test_delay_with_broken_body():
    delay = {"Retry-After": "2"}
    cut_short = {**delay, "Content-Length": "50", "Connection": "close"}
    archives = {
        "cut_short": refusing(1, 429, b"busy", cut_short),
        "damaged": refusing(1, 503, gzip.compress(b"busy")[:12], {**delay, **GZIP}),
        "redirect": refusing(1, 302, b"moved", cut_short),
    }
    with Site(archives) as site:
        code, _, messages = site.search("-n", "1")
    for name in ["cut_short", "damaged"]:
        assert site.asked_at[name][1] - site.asked_at[name][0] >= 2, messages

    # The client doesn't give this one's headers, so no time is known to be safe.
    assert len(site.asked_at["redirect"]) == 1 and "Unfinished: redirect: " in messages, messages
    assert code == 1, messages


def test_delay_that_is_not_utf8():
    def garbled(request):
        request.reply(429, headers={"Retry-After": "bientôt"})  # Python sends this as Latin-1.

    with Site({"garbled": garbled}) as site:
        process = site.start()
        first_line = process.stderr.readline()
        process.send_signal(signal.SIGINT)
        finish(process)
    assert first_line == "Retrying garbled in 60s: responded with status 429\n", first_line


def test_attempts_with_hang_ups():
    # It hangs up on every other request, after a reply that left the connection open.
    def ailing(request):
        if request.cursor == 0:
            endless(request)
        elif request.number % 2 == 0:
            request.hang_up()
        else:
            request.reply(500)

    with Site({"ailing": ailing}) as site:
        code, _, messages = site.search("-n", "150", "--attempts", "3")
    _, *attempts = site.asked_at["ailing"]
    assert code == 1 and len(attempts) == 3, (len(attempts), messages)
    assert attempts[1] - attempts[0] >= 0.5 and attempts[2] - attempts[1] >= 1


def test_last_tries(count=30_000):
    archives = {"busy": refusing(2, 429, headers={"Retry-After": "2"}),
                **{f"shaky{number}": refusing(2, 500) for number in range(99)}}
    with Site(archives) as site:
        code, rows, messages = site.search("-n", str(count), "--attempts", "1", "--last-try",
                                           "--timeout", "60s")
    assert code == 0 and messages.count("Trying ") == 100, messages
    assert site.asked_at["busy"][2] - site.asked_at["busy"][1] >= 2
    assert lots_and_archives(rows) == merged(archives, days=count // 1000)


# ## Stopping early

def test_endless_empty_pages():
    def idle(request):
        request.reply(200, page([], request.cursor + 1))

    with Site({"idle": idle, "free": endless}) as site:
        code, rows, messages = site.search("-n", "2")
    assert code == 1 and len(rows) == 2, messages
    assert messages.startswith("Unfinished: idle: sent nothing new in 100 pages\n"), messages
    assert len(site.asked_at["idle"]) == 100


def test_page_too_large():
    def huge(request):
        request.reply(200, page([]).ljust(MAX_PAGE_BYTES + 1))

    with Site({"huge": huge}) as site:
        code, _, messages = site.search("--timeout", "60s")
    assert code == 1 and len(site.asked_at["huge"]) == 1, messages
    assert messages.startswith("Unfinished: huge: sent a page that's too large\n"), messages


def test_interrupt():
    with Site({"stuck": stalling_after([sale("stuck", number) for number in range(100)])}) as site:
        process = site.start("-n", "150", "--timeout", "60s")
        wait_for(lambda: len(site.asked_at["stuck"]) == 2)
        process.send_signal(signal.SIGINT)
        code, rows, messages = finish(process)
    assert code == -signal.SIGINT and len(rows) == 100, messages
    assert messages.startswith("Unfinished: stuck (read back to 2026-12-22): interrupted\n")


def test_interrupt_after_large_pages():
    archives = {name: stalling_after([sale(name, number) for number in range(100_000)])
                for name in ["stuck0", "stuck1", "stuck2"]}
    with Site(archives) as site:
        process = site.start("-n", "1000000", "--timeout", "60s")

        # Once one archive's page is in, the others are on their way.
        wait_for(lambda: any(len(times) == 2 for times in site.asked_at.values()))
        time.sleep(1)
        process.send_signal(signal.SIGINT)
        code, rows, messages = finish(process)
    assert code == -signal.SIGINT and messages.count("Unfinished: ") == 3, messages
    assert len(rows) == 100_000 * messages.count("read back to") > 0, messages


# ## https

def test_https_page_with_no_length():
    # Python hangs up without TLS's close_notify.
    def unmarked(request):
        request.send_response(200)
        request.send_header("Connection", "close")
        request.end_headers()
        request.wfile.write(page([sale("unmarked", 0)]))

    with SecureSite({"unmarked": unmarked}) as site:
        code, rows, messages = site.search("--attempts", "1")
    assert code == 0 and len(rows) == 1, messages


def test_slow_handshakes():
    def slow(seconds):
        return SecureSite({"x": holding([sale("x", 0)], 1)}, seconds_before_handshake=seconds)

    # The three searches run side by side, to save time.
    with slow(12) as first, slow(20) as second, slow(12) as third:
        patient = [site.start("--timeout", "60s") for site in [first, second]]

        hasty = third.start("--timeout", "2s", "--attempts", "1")
        began = time.monotonic()
        code, _, messages = finish(hasty)
        assert code == 1 and 1.5 < time.monotonic() - began < 6, messages
        assert messages.startswith("Unfinished: x: timed out, after 1 attempt\n"), messages

        for process in patient:
            code, rows, messages = finish(process)
            assert code == 0 and len(rows) == 1, messages
            assert "Retrying" not in messages, messages


# ## Large searches

def test_large_search(count=10_000):
    def compressed(request):
        request.reply(200, gzip.compress(endless_page(request)), GZIP)

    archives = {"house0": compressed, **{f"house{number}": endless for number in range(1, 10)}}
    with Site(archives) as site:
        code, rows, messages = site.search("-n", str(count))
    assert code == 0, messages
    assert lots_and_archives(rows) == merged(archives, days=count // 100)


def test_large_record(size=80_000):
    sales = [sale("mixed", number) for number in range(size)]
    for each in sales[1::4]:
        del each["price"], each["currency"]
    for each in sales[2::4]:
        each["title"] = "Vase, d’APRÈS Gallé"

    def label(each):
        return f"{each['date']} mixed, A1, lot {each['lot']}"

    strikes = [f"--strike={label(each)}" for each in sales[3:4000:4]]
    window = ["--as-of", sales[20]["date"], "--since", sales[-21]["date"]]
    with Site({"mixed": holding(sales, size)}) as site:
        code, rows, messages = site.search("-n", str(size), "--timeout", "60s",
                                           "--without", "d'après", *window, *strikes)
    assert code == 0, messages[-500:]

    listed, lines = [], []
    for number in range(20, size - 20):
        each = sales[number]
        reason = [None, "unsold", 'has "d\'après"', "struck" if number < 4000 else None][number % 4]
        if reason:
            lines.append(f"Left out ({reason}): {label(each)}: {each['title']}")
        else:
            listed.append(each["lot"])
    assert [row.split()[-2] for row in rows] == listed
    too_late = [f"Unused strike: {label(each)}" for each in sales[3:20:4]]
    assert messages.splitlines()[:-1] == lines + too_late


# The processor time that it takes to merge two archives of this size. The one that wins ties
# answers last, so its sales go ahead of the other's, push them off the list or replace them.
def time_to_merge(size, per_day, has_duplicates, lists_all, page_size=1000):
    house = "late" if has_duplicates else "early"
    early_sales = [sale(house, number, per_day) for number in reversed(range(size))]
    early = holding(sorted(early_sales, key=lambda each: each["date"], reverse=True), page_size)
    send_late_page = holding([sale("late", number, per_day) for number in range(size)], page_size)

    def late(request):
        if request.cursor == 0:
            wait_for(lambda: len(site.asked_at["early"]) == size // page_size)
        send_late_page(request)

    count = 2 * size if lists_all else size
    before = resource.getrusage(resource.RUSAGE_CHILDREN).ru_utime
    with Site({"late": late, "early": early}) as site:
        code, rows, messages = site.search("-n", str(count), "--timeout", "60s")
    assert code == 0, messages
    assert len(rows) == (size if has_duplicates else count)
    return resource.getrusage(resource.RUSAGE_CHILDREN).ru_utime - before


# Ten times the sales would take a hundred times as long if each had to move or search the others.
def test_work_keeps_in_proportion():
    too_slow = []
    for shape in itertools.product([10, 1_000_000], [False, True], [False, True]):
        small, large = time_to_merge(4_000, *shape), time_to_merge(40_000, *shape)
        if large > 25 * small + 0.5:
            too_slow.append(f"{shape}: {small:.2f} s, then {large:.2f} s")
    assert not too_slow, too_slow


if __name__ == "__main__":
    for test in [value for name, value in globals().items() if name.startswith("test_")]:
        test()
