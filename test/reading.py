#!/usr/bin/env python3
"""Has Chromium lay out the finals, and reads each line that has a name from left to right."""
import html
import json
import os
import random
import re
import shutil
import subprocess
import sys
import tempfile

from program import guests, svg_file

BROWSER = shutil.which("chromium")
if BROWSER is None:
    with open(os.environ["SKIP_FILE"], "w") as reason:
        reason.write("Chromium isn't installed")
    sys.exit()

READER = """<pre id=lines></pre><script>
function leftToRight(line) {
  const found = [], range = new Range(), nodes = document.createTreeWalker(line, NodeFilter.SHOW_TEXT);
  while (nodes.nextNode()) {
    for (const {0: character, index} of nodes.currentNode.data.matchAll(/\\S/gu)) {
      range.setStart(nodes.currentNode, index);
      range.setEnd(nodes.currentNode, index + character.length);
      const box = range.getBoundingClientRect();
      found.push([box.left + box.right, character]);
    }
  }
  return found.sort((a, b) => a[0] - b[0]).map(each => each[1]).join("");
}
lines.textContent = JSON.stringify(
  [...document.querySelectorAll("text, bdi")].map(line => [line.textContent, leftToRight(line)]));
</script>"""


def read(markup):
    """Each line's text, and its characters from left to right without the spaces."""
    with tempfile.TemporaryDirectory() as folder:
        with open(f"{folder}/page.html", "w", encoding="utf-8") as page:
            page.write(f"<!doctype html><meta charset=utf-8>{markup}{READER}")
        flags = ["--headless", "--no-sandbox", "--disable-gpu", f"--user-data-dir={folder}/profile"]
        command = [BROWSER, *flags, "--dump-dom", f"file://{folder}/page.html"]
        dom = subprocess.run(command, capture_output=True, check=True, timeout=120).stdout.decode()
    return json.loads(html.unescape(re.search('<pre id="lines">(.*?)</pre>', dom, re.S)[1]))


def check_names(seed, names, readings):
    """Each name has its one reading everywhere, and all that's around it stays in order."""
    lines = read(svg_file(seed, *guests(**names)).decode())
    pattern = "|".join(map(re.escape, names.values()))
    for name in names.values():
        assert sum(text == name for text, _ in lines) == 2, "it's on a plate and on the bar"
    for text, seen in lines:
        if re.search(pattern, text):
            expected = re.sub(pattern, lambda name: readings[name[0]], text).replace(" ", "")
            assert seen == expected, f"{text!a} is drawn as {seen!a}"


def any_name(rng, word):
    return rng.choice(["", "", "2 ", "(", "'"]) + word + rng.choice([*".!?…')", " 2", " Jo", " ש."])


# These read from right to left, so each one's last mark is at its left end.
names = {"baker": "ג'ורג'", "tinker": "דני כ."}
check_names(4, names, {name: name[::-1] for name in names.values()})

# Whatever its scripts, digits and marks, a name reads as the browser shows it on its own.
rng = random.Random(0)
words = ["שרה", "דני", "عمر", "مريم", "Zoë", "Юля"]
roles = ["tinker", "magistrate", "poet", "friar", "astronomer", "baker"]
casts = [dict(zip(roles, (any_name(rng, word) for word in rng.sample(words, 6)))) for _ in range(6)]
alone = "".join(f"<p><bdi>{html.escape(name)}</bdi>" for cast in casts for name in cast.values())
readings = dict(read(alone))
for seed, cast in enumerate(casts):
    check_names(seed, cast, readings)
