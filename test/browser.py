"""Opens the built page in Chromium, for the scripts in this folder."""
import http.server
import os
import shutil
import subprocess
import sys
import tempfile
import threading


def chromium():
    names = ["chromium", "chrome-headless-shell", "chromium-browser", "google-chrome"]
    return os.environ.get("CHROME_PATH") or next(filter(None, map(shutil.which, names)), None)


def skip_without_chromium():
    if not chromium():
        with open(os.environ["SKIP_FILE"], "w") as reason:
            reason.write("There's no Chromium.")
        sys.exit()


def run_chromium(first_page, *flags):
    """Serves the site, opens this HTML beside it, and returns what Chromium wrote to its output."""

    class Site(http.server.SimpleHTTPRequestHandler):
        def __init__(self, *arguments):
            super().__init__(*arguments, directory=os.environ["SITE"])

        def do_GET(self):
            if self.path != "/first":
                return super().do_GET()
            self.send_response(200)
            self.send_header("Content-Type", "text/html")
            self.end_headers()
            self.wfile.write(first_page.encode())

        def log_message(self, *_):
            pass

    server = http.server.ThreadingHTTPServer(("127.0.0.1", 0), Site)
    threading.Thread(target=server.serve_forever, daemon=True).start()
    with tempfile.TemporaryDirectory(ignore_cleanup_errors=True) as profile:
        usual = ["--headless", "--no-sandbox", "--virtual-time-budget=10000", f"--user-data-dir={profile}"]
        address = f"http://127.0.0.1:{server.server_port}/first"
        ran = subprocess.run([chromium(), *usual, *flags, address], check=True, capture_output=True, timeout=180)
    server.shutdown()
    return ran.stdout.decode()


def page_with(script):
    """The site's own page, with a script that runs before it."""
    with open(f"{os.environ['SITE']}/index.html") as page:
        return page.read().replace("<head>", f"<head><script>{script}</script>", 1)
