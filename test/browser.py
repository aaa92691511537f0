"""Opens sheets in Chromium, for the scripts beside this one."""
import html
import json
import os
import re
import shutil
import subprocess
import sys


def skip_if_missing():
    if not shutil.which("chromium"):
        with open(os.environ["SKIP_FILE"], "w") as reason:
            reason.write("it needs Chromium")
        sys.exit()


def load(name, contents, option):
    with open(name, "w", encoding="utf-8") as page:
        page.write(contents)

    # Chromium's sandbox won't start as root, and the page is all our own.
    done = subprocess.run(["chromium", "--headless", "--no-sandbox", "--user-data-dir=profile",
                           option, os.path.abspath(name)],
                          capture_output=True, encoding="utf-8", timeout=120, check=True)
    return done.stdout


def evaluate(sheets, expression):
    """Returns the value of some JavaScript, on a page that has all the sheets."""
    script = f"<script>document.body.textContent = JSON.stringify({expression})</script>"
    page = "<!doctype html><meta charset='utf-8'><body>" + "".join(sheets) + script
    body = re.search("<body>(.*)</body>", load("page.html", page, "--dump-dom"), re.S)[1]
    return json.loads(html.unescape(body))
