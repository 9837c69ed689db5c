#!/usr/bin/env python3
# Checks the built server over real sockets and files, at its largest sizes. It starts in an empty
# folder, with the program's path in PROGRAM and a free port in PORT. FILES sets how many attachments
# it searches among.
import hashlib
import http.client
import json
import os
import random
import subprocess
import time
from concurrent.futures import ThreadPoolExecutor
from functools import partial
from urllib.parse import quote

FILES = int(os.environ.get("FILES", 5_000))
MAX_FILE_BYTES = 256 << 20
MAX_URL_BYTES = 4_096
MAX_MISSES = 10_000
MAX_PINS = 10_000
MAX_DISMISSALS = 10_000
LOGIN = {"name": "admin", "password": "a long password"}
cookie = ""


def start():
    settings = {"DATA": "data", "ADMIN_NAME": LOGIN["name"], "ADMIN_PASSWORD": LOGIN["password"]}
    with open("server.log", "a") as log:
        server = subprocess.Popen(
            [os.environ["PROGRAM"]], env={**os.environ, **settings}, stdout=subprocess.PIPE, stderr=log, text=True
        )
    assert server.stdout.readline().startswith("ready"), "the server didn't start"
    return server


def connect():
    return http.client.HTTPConnection("127.0.0.1", int(os.environ["PORT"]), timeout=600)


def call(method, path, body=None, signed_in=True, connection=None):
    """Returns the response, with its body in `data`."""
    headers = {"Cookie": cookie} if signed_in and cookie else {}
    if isinstance(body, dict):
        body, headers["Content-Type"] = json.dumps(body), "application/json"
    connection = connection or connect()
    connection.request(method, path, body, headers)
    response = connection.getresponse()
    response.data = response.read()
    return response


def upload(address, content=b"content", connection=None):
    return call("POST", f"/attachments?audience=public&address={quote(address)}", content, connection=connection)


def visit(link, connection=None):
    return call("GET", f"/files/{link}", signed_in=False, connection=connection)


def post(path, body, connection=None):
    return call("POST", path, body, connection=connection)


def listed(name):
    began = time.monotonic()
    response = call("GET", f"/{name}")
    assert response.status == 200, (response.status, response.data)
    print(f"{name}: {len(response.data)} bytes in {time.monotonic() - began:.1f} s")
    return json.loads(response.data)[name]


def in_parallel(title, status, send, items):
    def run(share):
        connection = connect()
        for item in share:
            response = send(item, connection=connection)
            assert response.status == status, (item, response.status, response.data)

    began = time.monotonic()
    with ThreadPoolExecutor(8) as pool:
        list(pool.map(run, [items[i::8] for i in range(8)]))
    print(f"{title}: {len(items)} in {time.monotonic() - began:.1f} s")


def check_largest_file():
    content = os.urandom(1 << 20) * (MAX_FILE_BYTES >> 20)
    address = "é" * 127 + "a"
    assert json.loads(upload(address, content).data)["sha256"] == hashlib.sha256(content).hexdigest()
    assert visit(quote(address)).data == content
    assert visit(quote(quote(quote(address)))).getheader("location") == f"/files/{quote(address)}"
    escaped = "&amp;amp;amp;#xe9;" * 127 + "a"
    assert visit(quote(escaped)).getheader("location") == f"/files/{quote(address)}"
    assert upload("too-large", content + b"!").status == 413
    assert visit("a/" * 2_000).status == 404

    # This has the most readings, and its characters each stand for 18 others.
    assert visit(quote("%25252541%5C&amp;amp;amp;amp;" + "\ufdfa" * 320 + ").")).status == 404


def check_longest_run_on_text():
    longest = f"/files/{quote('é' * 125)}a.pdf"
    assert upload("é" * 125 + "a.pdf").status == upload("a.b").status == 201
    assert call("GET", f"{longest}Thanks".ljust(MAX_URL_BYTES, "s")).getheader("location") == longest

    # These have many readings, and an address could end at nearly every character of each.
    layers = "%25252541%5C&amp;amp;amp;amp;"
    for text in [" a" * 450, " \ufdfa" * 230, " \ufdfa" * 330]:
        link = quote(f"a.b{text}{layers}).")
        assert visit(link).getheader("location") == "/files/a.b"
        assert visit(f"x{link}").status == 404


def check_longest_tails_and_slashes():
    # Each of these tails has a number, and then an ending that may or may not be an extension.
    assert upload("kit.7z").status == 201
    assert visit("kit.7z" + "&v=1.2" * 670).getheader("location") == "/files/kit.7z"
    for tail in ["&v=1.2a" * 570, "&v=" + "1." * 1_990 + "7z"]:
        assert visit(f"kit.7z{tail}%2525252541&amp;amp;amp;amp;).").status == 404

    link = "/" + "é" * 510 + "//"
    pin = json.loads(post("/pins", {"link": link, "address": "kit.7z", "other_version": True}).data)
    for sent in [quote(link), "/" * 1_000 + quote(link)]:
        readable = visit(sent).getheader("location")
        assert call("GET", readable).getheader("location") == "/files/kit.7z"
    assert call("DELETE", f"/pins/{pin['id']}").status == 204


def check_downloads_during_replacements():
    # A simulation never fits a replacement between a download's read and its opening of the file.
    path = f"/attachments/{json.loads(upload('busy.txt', b'0').data)['id']}/content"

    def replace_or_download(i, connection):
        if i % 8 < 2:
            return call("PUT", path, str(i), connection=connection)
        response = visit("busy.txt", connection)
        assert response.status != 200 or int(response.data) % 8 < 2, response.data
        return response

    in_parallel("overlaps", 200, replace_or_download, range(16_000))


def check_longest_misses():
    in_parallel("long links", 404, visit, [f"{i}/{'a/' * 500}setup.pdf" for i in range(MAX_MISSES)])
    time.sleep(3)
    response = call("GET", "/proposals")
    assert response.status == 200, (response.status, response.data)
    assert len(listed("misses")) == 200


def check_search_and_proposals():
    # Half share one folder and one length, and half one file name, which are the slowest to search.
    draw = random.Random(1)
    words = ["".join(draw.choices("abcdefghjkpqstuvwxyz", k=12)) for _ in range(FILES // 2)]
    names = [f"{word}.pdf" for word in words] + [f"{word}/manual.pdf" for word in words]
    in_parallel("uploads", 201, upload, [f"guides/{name}" for name in names])
    in_parallel("typos", 302, visit, [f"guides/{name[1:]}" for name in draw.sample(names, 200)])
    in_parallel("run-on text", 302, visit, [f"guides/{name}%20for%20details" for name in names[-200:]])

    # The links in a lost folder are asked for twice, so they outlast the flood of others.
    lost = draw.sample(names, min(FILES, MAX_MISSES * 9 // 10))
    in_parallel("lost links", 404, visit, [f"manuals/{name}" for name in lost * 2])
    in_parallel("stray links", 404, visit, [f"stray{'x' * (i % 50)}/{i:x}/manual.pdf" for i in range(MAX_MISSES)])
    time.sleep(3)

    began = time.monotonic()
    best = json.loads(call("GET", "/proposals").data)["proposals"][0]
    print(f"proposals: {time.monotonic() - began:.1f} s")
    assert (best["from"], best["to"], best["requests"]) == ("manuals/", "guides/", 2 * len(lost)), best
    assert len(json.loads(call("GET", "/misses").data)["misses"]) == 200
    assert call("POST", "/corrections", {"from": best["from"], "to": best["to"]}).status == 201

    # Each of the rescued links now has to be searched for and passed over.
    assert [miss["requests"] for miss in listed("misses")] == [1] * 200
    return lost[0]


def check_most_pins_and_dismissals(name):
    # These are the longest links, and JSON takes six bytes for each of their control characters.
    links = [f"box/{i}".ljust(1_024, "\x01") for i in range(MAX_PINS - 1)] + ["é" * 512]
    pins = [{"link": link, "address": f"guides/{name}", "other_version": True} for link in links]
    in_parallel("before pins", 302, visit, [f"guides/{name})."] * 2_000)
    in_parallel("pins", 201, partial(post, "/pins"), pins)
    in_parallel("dismissals", 201, partial(post, "/dismissals"), [{"link": link} for link in links])
    assert post("/pins", {"link": "more", "address": f"guides/{name}"}).status == 409
    assert post("/dismissals", {"link": "more"}).status == 409
    in_parallel("after pins", 302, visit, [f"guides/{name})."] * 2_000)
    return links[-1]


server = start()
try:
    cookie = call("POST", "/login", LOGIN).getheader("set-cookie").split(";")[0]
    check_largest_file()
    check_longest_run_on_text()
    check_longest_tails_and_slashes()
    check_downloads_during_replacements()
    check_longest_misses()
    name = check_search_and_proposals()
    pinned = check_most_pins_and_dismissals(name)

    server.kill()
    server.wait()
    server = start()
    assert visit(f"manuals/{name}").getheader("location") == f"/files/guides/{name}"
    assert visit(f"guides/{name}").data == b"content"
    assert visit(quote(pinned)).getheader("location") == f"/files/guides/{name}"
    assert (len(listed("pins")), len(listed("dismissals"))) == (MAX_PINS, MAX_DISMISSALS)

    server.terminate()
    assert server.wait(15) == 0, "the server didn't stop cleanly"
finally:
    server.kill()
