#!/usr/bin/env python3
# Runs the built program against fake archives over real sockets, for real delays, a real Ctrl-C
# and a large search. PROGRAM is the program's path, and PORT is a free port.
import datetime
import gzip
import http.server
import itertools
import json
import os
import resource
import signal
import ssl
import subprocess
import tempfile
import threading
import time
import urllib.parse

PAGE_SIZE = 100
MAX_PAGE_BYTES = 16 << 20
NEWEST = datetime.date(2026, 12, 31)
asked_at = {}
prepared = {}  # The bodies of the pages of any archive whose sales a test chooses.
finished = threading.Event()

# Refusals that ask for a delay and have a broken body: the status, other headers and body of each.
GZIP = {"Content-Encoding": "gzip"}
CUT_SHORT = {"Content-Length": "50", "Connection": "close"}
BROKEN_REFUSALS = {
    "cut_short": (429, CUT_SHORT, b"busy"),
    "damaged": (503, GZIP, gzip.compress(b"busy")[:12]),
    "redirect": (302, CUT_SHORT, b"moved"),
}


def sale(house, number, per_day=10):
    date = NEWEST - datetime.timedelta(days=number // per_day)
    return {"date": str(date), "house": house, "auction": "A1", "lot": str(number),
            "title": "Vase", "price": 1250.5, "currency": "GBP"}


def prepare(name, sales, page_size, has_end=True):
    pages = [{"sales": sales[at:at + page_size], "next": str(at // page_size + 1)}
             for at in range(0, len(sales), page_size)]
    if has_end:
        del pages[-1]["next"]
    prepared[name] = [json.dumps(page).encode() for page in pages]


# Unless it's prepared, an archive has endless sales, ten to a day. Its name says how it misbehaves.
class Archives(http.server.BaseHTTPRequestHandler):
    protocol_version = "HTTP/1.1"
    disable_nagle_algorithm = True

    def do_GET(self):
        url = urllib.parse.urlparse(self.path)
        name = url.path.split("/")[1]
        start = int(urllib.parse.parse_qs(url.query).get("cursor", ["0"])[0])
        asked_at.setdefault(name, []).append(time.monotonic())
        if name == "late" and start == 0:
            wait_for(lambda: len(asked_at.get("early", [])) == len(prepared["early"]))

        if start < len(prepared.get(name, [])):
            self.reply(200, prepared[name][start], {})
        elif name in ["busy", "resting"] and len(asked_at[name]) == 2:
            self.reply(429, b"", {"Retry-After": "2"})
        elif name in BROKEN_REFUSALS and len(asked_at[name]) == 1:
            status, headers, body = BROKEN_REFUSALS[name]
            self.reply(status, body, {"Retry-After": "2", **headers})
        elif name.startswith("shaky") and len(asked_at[name]) == 2:
            self.reply(500, b"", {})
        elif name == "garbled":
            self.reply(429, b"", {"Retry-After": "bientôt"})  # Python sends this as Latin-1.
        elif name == "ailing" and start > 0:
            # It hangs up on every other request, after a reply that left the connection open.
            if len(asked_at[name]) % 2 == 0:
                self.close_connection = True
            else:
                self.reply(500, b"", {})
        elif name == "unmarked":
            # There's no length, and Python hangs up without TLS's close_notify.
            self.send_response(200)
            self.send_header("Connection", "close")
            self.end_headers()
            self.wfile.write(json.dumps({"sales": [sale(name, 0)]}).encode())
        elif name == "endless":
            self.reply(200, json.dumps({"sales": [], "next": str(start + 1)}).encode(), {})
        elif name == "huge":
            self.reply(200, b'{"sales":[]}'.ljust(MAX_PAGE_BYTES + 1), {})
        elif name.startswith("stuck") and start > 0:
            finished.wait(60)
        else:
            end = start + PAGE_SIZE
            page = {"sales": [sale(name, number) for number in range(start, end)], "next": str(end)}
            body = json.dumps(page).encode()
            if name == "house0":
                self.reply(200, gzip.compress(body), GZIP)
            else:
                self.reply(200, body, {})

    def reply(self, status, body, headers):
        self.send_response(status)
        for name, value in {"Content-Length": str(len(body)), **headers}.items():
            self.send_header(name, value)
        self.end_headers()
        self.wfile.write(body)

    def log_message(self, *_):
        pass


class Server(http.server.ThreadingHTTPServer):
    request_queue_size = 128

    # The program hangs up on an archive that it no longer needs.
    def handle_error(self, *_):
        pass


# Serves the same archives over https, with a new certificate that the program is told to trust.
# It waits this many seconds before it answers each handshake.
def serve_https(parent_folder, wait=0):
    folder = tempfile.mkdtemp(dir=parent_folder)
    key, certificate = f"{folder}/key.pem", f"{folder}/certificate.pem"
    subprocess.run(["openssl", "req", "-x509", "-newkey", "rsa:2048", "-nodes", "-subj", "/CN=test",
                    "-addext", "subjectAltName=IP:127.0.0.1",
                    "-addext", "basicConstraints=CA:FALSE",
                    "-keyout", key, "-out", certificate], check=True, capture_output=True)
    os.environ["SSL_CERT_FILE"] = certificate
    context = ssl.SSLContext(ssl.PROTOCOL_TLS_SERVER)
    context.load_cert_chain(certificate, key)
    context.sni_callback = lambda *_: time.sleep(wait)
    secure = Server(("127.0.0.1", 0), Archives)
    secure.socket = context.wrap_socket(secure.socket, server_side=True)
    threading.Thread(target=secure.serve_forever, daemon=True).start()
    return f"https://127.0.0.1:{secure.server_port}"


def start(names, *options, site=None):
    site = site or f"http://127.0.0.1:{server.server_port}"
    archives = [f"--archive={name}={site}/{name}" for name in names]
    return subprocess.Popen([os.environ["PROGRAM"], "vase", *archives, *options],
                            stdout=subprocess.PIPE, stderr=subprocess.PIPE, text=True)


def finish(process):
    try:
        return process.communicate(timeout=600)
    finally:
        process.kill()


def wait_for(is_ready):
    deadline = time.monotonic() + 30
    while not is_ready() and time.monotonic() < deadline:
        time.sleep(0.01)


def test_delay():
    process = start(["busy", "free"], "-n", "300")
    table, messages = finish(process)
    assert process.returncode == 0 and len(table.splitlines()) == 300, messages
    assert asked_at["busy"][2] - asked_at["busy"][1] >= 2


def test_delay_with_broken_body():
    process = start(BROKEN_REFUSALS, "-n", "1")
    _, messages = finish(process)
    for name in ["cut_short", "damaged"]:
        assert asked_at[name][1] - asked_at[name][0] >= 2, messages

    # The client doesn't give this one's headers, so no time is known to be safe.
    assert len(asked_at["redirect"]) == 1 and "Unfinished: redirect: " in messages, messages
    assert process.returncode == 1, messages


def test_delay_that_is_not_utf8():
    process = start(["garbled"])
    first_line = process.stderr.readline()
    process.send_signal(signal.SIGINT)
    finish(process)
    assert first_line == "Retrying garbled in 60s: responded with status 429\n", first_line


def test_attempts_with_hang_ups():
    process = start(["ailing"], "-n", "150", "--attempts", "3")
    _, messages = finish(process)
    _, *attempts = asked_at["ailing"]
    assert process.returncode == 1 and len(attempts) == 3, (len(attempts), messages)
    assert attempts[1] - attempts[0] >= 0.5 and attempts[2] - attempts[1] >= 1


def test_last_tries(count=30_000):
    names = ["resting"] + [f"shaky{number}" for number in range(99)]
    process = start(names, "-n", str(count), "--attempts", "1", "--last-try", "--timeout", "60s")
    table, messages = finish(process)
    assert process.returncode == 0 and messages.count("Trying ") == 100, messages
    assert asked_at["resting"][2] - asked_at["resting"][1] >= 2

    expected = [[str(day * 10 + lot), name]
                for day in range(count // 1000) for name in names for lot in range(10)]
    assert [line.split()[-2:] for line in table.splitlines()] == expected


def test_endless_archive():
    process = start(["endless", "free"], "-n", "2")
    table, messages = finish(process)
    assert process.returncode == 1 and len(table.splitlines()) == 2, messages
    assert messages.startswith("Unfinished: endless: sent nothing new in 100 pages\n"), messages
    assert len(asked_at["endless"]) == 100


def test_interrupt():
    process = start(["stuck"], "-n", "150", "--timeout", "60s")
    wait_for(lambda: len(asked_at.get("stuck", [])) == 2)
    process.send_signal(signal.SIGINT)
    table, messages = finish(process)
    assert process.returncode == -signal.SIGINT and len(table.splitlines()) == 100, messages
    assert messages.startswith("Unfinished: stuck (read back to 2026-12-22): interrupted\n")


def test_interrupt_after_large_pages():
    names = [f"stuck{number}" for number in range(3)]
    for name in names:
        prepare(name, [sale(name, number) for number in range(100_000)], 100_000, has_end=False)
    process = start(names, "-n", "1000000", "--timeout", "60s")

    # Once one archive's page is in, the others are on their way.
    wait_for(lambda: any(len(asked_at.get(name, [])) == 2 for name in names))
    time.sleep(1)
    process.send_signal(signal.SIGINT)
    table, messages = finish(process)
    assert process.returncode == -signal.SIGINT and messages.count("Unfinished: ") == 3, messages
    assert len(table.splitlines()) == 100_000 * messages.count("read back to") > 0, messages


def test_https_page_with_no_length():
    with tempfile.TemporaryDirectory() as folder:
        process = start(["unmarked"], "--attempts", "1", site=serve_https(folder))
        table, messages = finish(process)
    assert process.returncode == 0 and len(table.splitlines()) == 1, messages


def test_slow_handshakes():
    prepare("x", [sale("x", 0)], 1)
    with tempfile.TemporaryDirectory() as folder:
        patient = [start(["x"], "--timeout", "60s", site=serve_https(folder, wait))
                   for wait in [12, 20]]

        hasty = start(["x"], "--timeout", "2s", "--attempts", "1", site=serve_https(folder, 12))
        began = time.monotonic()
        _, messages = finish(hasty)
        assert hasty.returncode == 1 and 1.5 < time.monotonic() - began < 6, messages
        assert messages.startswith("Unfinished: x: timed out, after 1 attempt\n"), messages

        for process in patient:
            table, messages = finish(process)
            assert process.returncode == 0 and len(table.splitlines()) == 1, messages
            assert "Retrying" not in messages, messages


def test_page_too_large():
    process = start(["huge"], "--timeout", "60s")
    _, messages = finish(process)
    assert process.returncode == 1 and len(asked_at["huge"]) == 1, messages
    assert messages.startswith("Unfinished: huge: sent a page that's too large\n"), messages


def test_large_search(count=10_000):
    names = [f"house{number}" for number in range(10)]
    process = start(names, "-n", str(count))
    table, messages = finish(process)
    assert process.returncode == 0, messages
    expected = [[str(day * 10 + lot), name]
                for day in range(count // 100) for name in names for lot in range(10)]
    assert [line.split()[-2:] for line in table.splitlines()] == expected


def test_large_record(size=80_000):
    sales = [sale("mixed", number) for number in range(size)]
    for each in sales[1::4]:
        del each["price"], each["currency"]
    for each in sales[2::4]:
        each["title"] = "Vase, d’APRÈS Gallé"
    prepare("mixed", sales, size)

    def label(each):
        return f"{each['date']} mixed, A1, lot {each['lot']}"

    strikes = [f"--strike={label(each)}" for each in sales[3:4000:4]]
    process = start(["mixed"], "-n", str(size), "--timeout", "60s", "--without", "d'après",
                    "--as-of", sales[20]["date"], "--since", sales[-21]["date"], *strikes)
    table, messages = finish(process)
    assert process.returncode == 0, messages[-500:]

    listed, lines = [], []
    for number in range(20, size - 20):
        each = sales[number]
        reason = [None, "unsold", 'has "d\'après"', "struck" if number < 4000 else None][number % 4]
        if reason:
            lines.append(f"Left out ({reason}): {label(each)}: {each['title']}")
        else:
            listed.append(each["lot"])
    assert [line.split()[-2] for line in table.splitlines()] == listed
    too_late = [f"Unused strike: {label(each)}" for each in sales[3:20:4]]
    assert messages.splitlines()[:-1] == lines + too_late


# The processor time that it takes to merge two archives of this size. The one that wins ties
# answers last, so its sales go ahead of the other's, push them off the list or replace them.
def time_to_merge(size, per_day, has_duplicates, lists_all):
    house = "late" if has_duplicates else "early"
    early = [sale(house, number, per_day) for number in reversed(range(size))]
    prepare("early", sorted(early, key=lambda each: each["date"], reverse=True), 1000)
    prepare("late", [sale("late", number, per_day) for number in range(size)], 1000)
    asked_at.clear()

    before = resource.getrusage(resource.RUSAGE_CHILDREN).ru_utime
    count = 2 * size if lists_all else size
    process = start(["late", "early"], "-n", str(count), "--timeout", "60s")
    table, messages = finish(process)
    assert process.returncode == 0, messages
    assert len(table.splitlines()) == (size if has_duplicates else count)
    return resource.getrusage(resource.RUSAGE_CHILDREN).ru_utime - before


# Ten times the sales would take a hundred times as long if each had to move or search the others.
def test_work_keeps_in_proportion():
    too_slow = []
    for shape in itertools.product([10, 1_000_000], [False, True], [False, True]):
        small, large = time_to_merge(4_000, *shape), time_to_merge(40_000, *shape)
        if large > 25 * small + 0.5:
            too_slow.append(f"{shape}: {small:.2f} s, then {large:.2f} s")
    assert not too_slow, too_slow


server = Server(("127.0.0.1", int(os.environ["PORT"])), Archives)
threading.Thread(target=server.serve_forever, daemon=True).start()
test_delay()
test_delay_with_broken_body()
test_delay_that_is_not_utf8()
test_attempts_with_hang_ups()
test_last_tries()
test_endless_archive()
test_interrupt()
test_interrupt_after_large_pages()
test_https_page_with_no_length()
test_slow_handshakes()
test_page_too_large()
test_large_search()
test_large_record()
test_work_keeps_in_proportion()
finished.set()
