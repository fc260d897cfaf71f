# Serves fake archives over real sockets, and runs the built program against them. An archive is a
# function that answers a Request. PROGRAM is the program's path.
import http.server
import os
import ssl
import subprocess
import tempfile
import threading
import time
import urllib.parse


# The archive's name is in `archive`, and `number` counts its requests from 1. `cursor` is a whole
# number, which is 0 for the first page.
class Request(http.server.BaseHTTPRequestHandler):
    protocol_version = "HTTP/1.1"
    disable_nagle_algorithm = True

    def do_GET(self):
        url = urllib.parse.urlparse(self.path)
        self.archive = url.path.split("/")[1]
        self.cursor = int(urllib.parse.parse_qs(url.query).get("cursor", ["0"])[0])
        times = self.server.asked_at[self.archive]
        times.append(time.monotonic())
        self.number = len(times)
        self.server.archives[self.archive](self)

    def reply(self, status, body=b"", headers=None):
        self.send_response(status)
        for name, value in {"Content-Length": str(len(body)), **(headers or {})}.items():
            self.send_header(name, value)
        self.end_headers()
        self.wfile.write(body)

    def hang_up(self):
        self.close_connection = True

    # Gives no answer while the test runs.
    def stall(self):
        self.server.closed.wait(60)

    def log_message(self, *_):
        pass


# One test's own server, for a `with` block. `archives` maps each name to its function, in the order
# of the command line, and `asked_at` maps it to the times of its requests.
class Site(http.server.ThreadingHTTPServer):
    request_queue_size = 128
    scheme = "http"

    def __init__(self, archives):
        super().__init__(("127.0.0.1", 0), Request)
        self.archives = archives
        self.asked_at = {name: [] for name in archives}
        self.environment = dict(os.environ)
        self.closed = threading.Event()
        self.processes = []

    def __enter__(self):
        threading.Thread(target=self.serve_forever, args=[0.05], daemon=True).start()
        return self

    def __exit__(self, *_):
        for process in self.processes:
            process.kill()
        self.closed.set()
        self.shutdown()
        self.server_close()

    # Starts a search of all its archives.
    def start(self, *options):
        url = f"{self.scheme}://127.0.0.1:{self.server_port}"
        addresses = [f"--archive={name}={url}/{name}" for name in self.archives]
        process = subprocess.Popen([os.environ["PROGRAM"], "vase", *addresses, *options],
                                   stdout=subprocess.PIPE, stderr=subprocess.PIPE, text=True,
                                   env=self.environment)
        self.processes.append(process)
        return process

    def search(self, *options):
        return finish(self.start(*options))

    # The program hangs up on an archive that it no longer needs.
    def handle_error(self, *_):
        pass


# The same over https, with a new certificate that only this site's searches are told to trust.
class SecureSite(Site):
    scheme = "https"

    def __init__(self, archives, seconds_before_handshake=0):
        super().__init__(archives)
        self.folder = tempfile.TemporaryDirectory()
        key, certificate = f"{self.folder.name}/key.pem", f"{self.folder.name}/certificate.pem"
        subprocess.run(["openssl", "req", "-x509", "-newkey", "rsa:2048", "-nodes",
                        "-subj", "/CN=test", "-addext", "subjectAltName=IP:127.0.0.1",
                        "-addext", "basicConstraints=CA:FALSE",
                        "-keyout", key, "-out", certificate], check=True, capture_output=True)
        self.environment["SSL_CERT_FILE"] = certificate

        context = ssl.SSLContext(ssl.PROTOCOL_TLS_SERVER)
        context.load_cert_chain(certificate, key)
        context.sni_callback = lambda *_: time.sleep(seconds_before_handshake)
        self.socket = context.wrap_socket(self.socket, server_side=True)

    def __exit__(self, *_):
        super().__exit__()
        self.folder.cleanup()


# Waits for a search to end. Returns its exit code, the rows of its table and its other messages.
def finish(process):
    table, messages = process.communicate(timeout=600)
    return process.returncode, table.splitlines(), messages


def wait_for(is_ready):
    deadline = time.monotonic() + 30
    while not is_ready() and time.monotonic() < deadline:
        time.sleep(0.01)
