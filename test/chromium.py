"""Opens a replay in Chromium, for the scripts that measure it."""
import json
import os
import re
import shutil
import subprocess
import sys
from pathlib import Path

# What every probe can use.
HELPERS = """
const svg = document.querySelector('svg');
const all = (selector, root = svg) => [...root.querySelectorAll(selector)];
const isLit = element => getComputedStyle(element.parentNode).opacity == 1;
"""


def measure(sheet, probe, speed=1):
    """Runs the JavaScript `probe`, and returns the JSON that it leaves as the page's text."""
    browser = shutil.which("chromium")
    if browser is None:
        Path(os.environ["SKIP_FILE"]).write_text("chromium isn't installed")
        sys.exit()

    Path("sheet").write_text(sheet, encoding="utf-8")
    command = [os.environ["PROGRAM"], "sheet", "--speed", str(speed)]
    svg = subprocess.check_output(command, encoding="utf-8")
    page = Path("page.html").resolve()
    # An SVG's timeline only begins after the load event.
    script = f"<script>onload = () => setTimeout(() => {{ {HELPERS} {probe} }}, 100)</script>"
    page.write_text(f"<meta charset='utf-8'>{svg}{script}", encoding="utf-8")
    flags = ["--headless", "--no-sandbox", "--disable-gpu", "--user-data-dir=profile"]
    flags += ["--virtual-time-budget=1000", "--dump-dom"]
    dom = subprocess.check_output(
        [browser, *flags, page.as_uri()], encoding="utf-8", stderr=subprocess.DEVNULL, timeout=180
    )
    return json.loads(re.search("<body>(.*)</body>", dom, re.S)[1])
