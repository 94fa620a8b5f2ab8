#!/usr/bin/env python3
"""Runs the built program against two real HTTP servers, with dozens of feeds and the largest one."""
import gzip
import http.server
import json
import os
import re
import shutil
import subprocess
import threading
import time

MAX_FEED_BYTES = 16 << 20
documents = {}
statuses = []


class Site(http.server.BaseHTTPRequestHandler):
    def do_GET(self):
        body = documents[self.path]
        etag = f'"{hash(body)}"'
        status = 304 if self.headers["If-None-Match"] == etag else 200
        statuses.append(status)
        self.send_response(status)
        self.send_header("ETag", etag)
        if "gzip" in self.headers["Accept-Encoding"]:
            self.send_header("Content-Encoding", "gzip")
            body = gzip.compress(body, 1)
        self.end_headers()
        if status == 200:
            self.wfile.write(body)

    def log_message(self, *_):
        pass


def start_site():
    server = http.server.ThreadingHTTPServer(("127.0.0.1", 0), Site)
    threading.Thread(target=server.serve_forever, daemon=True).start()
    return f"http://127.0.0.1:{server.server_port}"


def item(title, link, text, more=""):
    return f"<item><title>{title}</title><link>{link}</link><description>{text}</description>{more}</item>"


def rss(items):
    entries = "".join(item(*fields) for fields in items)
    return f"<rss><channel><title>Blog</title>{entries}</channel></rss>".encode()


def prose(stem, count):
    return " ".join(f"{stem}w{i}" for i in range(count))


def follow(urls, size, **settings):
    with open("feeds.json", "w") as file:
        json.dump({"feeds": [{"url": url} for url in urls], "stories_per_digest": size, **settings}, file)


def digest(name, state, is_next_day=False, command=()):
    # These zones are 24 hours apart, so it's always a day later in the second.
    zone = "EAST-12" if is_next_day else "WEST+12"
    statuses.clear()
    started = time.monotonic()
    run = subprocess.run(
        [os.environ["PROGRAM"], "--state", state, *command],
        env={**os.environ, "TZ": zone},
        capture_output=True,
        text=True,
        timeout=120,
    )
    print(f"{name}: {time.monotonic() - started:.1f} s")
    assert (run.returncode, run.stderr) == (0, ""), run.stderr
    return run.stdout


def summary(output):
    return output.splitlines()[1]


sites = [start_site(), start_site()]

for blog in range(60):
    posts = [(f"b{blog}p{n}", f"/{blog}/{n}", prose(f"b{blog}p{n}", 800)) for n in range(25)]
    documents[f"/{blog}"] = rss(posts)
follow([f"{sites[blog % 2]}/{blog}" for blog in range(60)], 1000)
first = digest("sixty feeds", "many")
assert summary(first) == "1000 new, 0 revised, 500 carried over." and statuses == [200] * 60
second = digest("sixty unchanged feeds", "many", is_next_day=True)
assert statuses == [304] * 60
shown = re.findall(r"^\* (\S+)", first + second, re.MULTILINE)
assert shown == [f"b{blog}p{n}" for blog in range(60) for n in reversed(range(25))]

# The largest feed, whose entries then all take one another's links.
follow([f"{sites[0]}/big"], 1_000_000)
documents["/big"] = rss((f"p{n}", f"/{n}", prose(f"p{n}", 8)) for n in range(109_000))
assert 0.95 * MAX_FEED_BYTES < len(documents["/big"]) < MAX_FEED_BYTES
assert summary(digest("the largest feed", "big")) == "109000 new, 0 revised."
shutil.copytree("big", "quiet")
documents["/big"] = rss((f"p{n}", f"/{n + 1}", prose(f"p{n}", 8)) for n in range(-1, 109_000))
assert summary(digest("renumbered", "big", is_next_day=True)) == "1 new, 0 revised."

# Without the new post that's no news, and a second run that day doesn't ask.
documents["/big"] = rss((f"p{n}", f"/{n + 1}", prose(f"p{n}", 8)) for n in range(109_000))
for expected in [[200], []]:
    assert digest("skipped", "quiet", is_next_day=True, command=["--skip-empty"]) == ""
    assert statuses == expected and os.listdir("quiet/digests") == ["1"]

# The largest feed with ids and dates, whose entries then keep only those and their one link.
now = time.strftime("%Y-%m-%dT%H:%M:%SZ", time.gmtime())  # so that it's due again the next day
stamps = [f"<guid>{n}</guid><pubDate>{now}</pubDate>" for n in range(80_000)]
for stem, expected in [("p", "80000 new, 0 revised."), ("q", "0 new, 80000 revised.")]:
    documents["/big"] = rss((f"{stem}{n}", "/", prose(f"{stem}{n}", 8), s) for n, s in enumerate(stamps))
    assert 0.95 * MAX_FEED_BYTES < len(documents["/big"]) < MAX_FEED_BYTES
    assert summary(digest("the largest dated feed", "dated", is_next_day=stem == "q")) == expected

# The same feed, shelved whole. Half is put back and shelved again, and then all of it is rewritten.
follow([f"{sites[0]}/big"], 1_000_000, start_days=0)
yesterday = time.strftime("%Y-%m-%dT%H:%M:%SZ", time.gmtime(time.time() - 24 * 3600))
documents["/big"] = documents["/big"].replace(now.encode(), yesterday.encode())
assert "Shelved since the last digest: 80000." in digest("the largest feed, shelved", "shelved")
half = [str(number) for number in range(1, 80_000, 2)]
assert digest("unshelve", "shelved", command=["unshelve", *half]) == "40,000 stories put back, 40,000 waiting.\n"
assert digest("catch-up", "shelved", command=["catch-up", "0"]) == "40,000 stories shelved, 0 waiting.\n"
assert digest("status", "shelved", command=["status"]).endswith("0 stories waiting, 80,000 shelved.\n")
numbers = [int(line.split()[0]) for line in digest("shelf", "shelved", command=["shelf"]).splitlines()]
assert numbers == [*range(2, 80_001, 2), *range(80_001, 120_001)]
documents["/big"] = documents["/big"].replace(b"q", b"r")
assert summary(digest("rewritten on the shelf", "shelved", is_next_day=True)) == "80000 new, 0 revised."
assert digest("an empty shelf", "shelved", command=["shelf"]) == "The shelf is empty.\n"
follow([f"{sites[0]}/big"], 1_000_000)

# A large feed of photos that share a link and a placeholder, and then each get a caption.
picture = "<content:encoded>&lt;img/></content:encoded>"
photos = [stamp.replace(now, yesterday) + picture for stamp in stamps]
documents["/big"] = rss((f"p{n}", "/", "To come", rest) for n, rest in enumerate(photos))
follow([f"{sites[0]}/big"], 1_000_000, start_days=0)
assert "Shelved since the last digest: 1." in digest("one placeholder", "photos")
shutil.copy("photos/state.json", "backup.json")
documents["/big"] = rss((f"p{n}", "/", prose(f"p{n}", 3), rest) for n, rest in enumerate(photos))
assert 0.95 * MAX_FEED_BYTES < len(documents["/big"]) < MAX_FEED_BYTES
captioned = digest("their own captions", "photos", is_next_day=True)
assert summary(captioned) == "80000 new, 0 revised."

# That digest outlives a restore.
shutil.copy("backup.json", "photos/state.json")
follow([], 1_000_000)
assert "state.json was older than digest 2," in digest("restored", "photos")
assert digest("show", "photos", command=["show", "2"]) == captioned
follow([f"{sites[0]}/big"], 1_000_000)

# The longest entry, which is then rewritten.
documents["/big"] = rss([("long", "/long", prose("a", 1_700_000))])
assert summary(digest("the longest entry", "long")) == "1 new, 0 revised."
documents["/big"] = rss([("long", "/long", prose("b", 1_700_000))])
assert summary(digest("rewritten", "long", is_next_day=True)) == "0 new, 1 revised."

# Parts of a feed that are large, and that each of its many entries would copy or be compared with.
documents["/big"] = rss([("long", "/long", prose("a", 1_000_000))])
digest("a long entry", "hostile")
many = rss((f"p{n}", "/long", f"text {n}") for n in range(50_000))
filler = b"x" * (4 << 20)
documents["/big"] = many.replace(b"Blog", filler).replace(b"<rss", b'<rss xml:base="%s/"' % filler)
assert summary(digest("a hostile feed", "hostile", is_next_day=True)) == "50000 new, 0 revised."

documents["/big"] = rss([("huge", "/huge", "x" * MAX_FEED_BYTES)])
assert "the limit is 16 MiB" in " ".join(digest("a feed that's too large", "huge").split())
