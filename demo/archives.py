#!/usr/bin/env python3
# Serves three made-up archives at 127.0.0.1:8470 for ten minutes: /recent, /busy and /old.
# They answer any search with the same vases, two to a page.
import http.server
import json
import threading
import time
import urllib.parse


def sale(date, house, lot, title, price):
    return {"date": date, "house": house, "auction": "Glass", "lot": lot, "title": title,
            "price": price, "currency": "GBP"}


IN_BOTH = sale("2026-11-20", "Harlow", "41", "Cameo vase with irises", 4200)
SALES = {
    "recent": [sale("2026-12-09", "Marsh", "7", "Cameo vase with ferns", 1850), IN_BOTH,
               sale("2026-06-02", "Marsh", "88", "Enamelled bud vase", 640)],
    "busy": [sale("2026-12-01", "Quill", "112", "Dragonfly vase", 12500), IN_BOTH,
             sale("2026-10-14", "Quill", "9", "Landscape vase", 3100)],
    "old": [sale(f"{year}-03-15", "Tern", "5", "Cameo vase", 900) for year in range(2019, 1990, -1)],
}
busy_requests = 0


class Archives(http.server.BaseHTTPRequestHandler):
    def do_GET(self):
        global busy_requests
        url = urllib.parse.urlparse(self.path)
        name = url.path.split("/")[1]
        if name not in SALES:
            return self.send_error(404)

        start = int(urllib.parse.parse_qs(url.query).get("cursor", ["0"])[0])
        if name == "busy" and start > 0:
            busy_requests += 1
            if busy_requests % 2 == 1:
                return self.reply(429, {}, {"Retry-After": "2"})

        end = start + 2
        page = {"sales": SALES[name][start:end], "next": str(end) if end < len(SALES[name]) else None}
        self.reply(200, page, {})

    def reply(self, status, value, headers):
        body = json.dumps(value).encode()
        self.send_response(status)
        for name, text in {"Content-Length": str(len(body)), **headers}.items():
            self.send_header(name, text)
        self.end_headers()
        self.wfile.write(body)

    def log_message(self, *_):
        pass


server = http.server.ThreadingHTTPServer(("127.0.0.1", 8470), Archives)
threading.Thread(target=server.serve_forever, daemon=True).start()
time.sleep(600)
