# A stand-in for the gateway and the pager, for the example in README.md. Stations R1 and F1 shake,
# and the others are quiet. It prints the first page that it gets, and then exits.
import http.server
import json
import sys
import threading
import time
import urllib.parse

PORT = int(sys.argv[1])
PEAKS = {"R1": 900, "F1": 501}

paged = threading.Event()


class Services(http.server.BaseHTTPRequestHandler):
    # The query has the station, and the window's start and end.
    def do_GET(self):
        query = dict(urllib.parse.parse_qsl(urllib.parse.urlsplit(self.path).query))
        packet = {**query, "peak": PEAKS.get(query["station"], 10)}
        self.answer(json.dumps({"packets": [packet]}).encode())

    def do_POST(self):
        print("PAGE", self.rfile.read(int(self.headers["content-length"])).decode(), flush=True)
        self.answer(b"")
        paged.set()

    def answer(self, body):
        self.send_response(200)
        self.send_header("Content-Length", str(len(body)))
        self.end_headers()
        self.wfile.write(body)

    def log_message(self, *_):
        pass


server = http.server.ThreadingHTTPServer(("127.0.0.1", PORT), Services)
threading.Thread(target=server.serve_forever, daemon=True).start()
if not paged.wait(60):
    sys.exit("no page came within a minute")

time.sleep(1)  # The quiet stations may not have been answered yet.
