#!/usr/bin/env python3
"""Saves, edits, weaves and tallies the largest rug allowed, through the built server."""
import http.cookiejar
import json
import os
import re
import subprocess
import time
import urllib.request
import uuid

WIDTH, LENGTH = 400, 800
URL = os.environ["URL"].rstrip("/")
PASSWORD = "a-long-password"
LOG = "server.log"


def new_client():
    opener = urllib.request.build_opener(urllib.request.HTTPCookieProcessor(http.cookiejar.CookieJar()))

    def call(route, **arguments):
        headers = {"content-type": "application/json", "origin": URL, "idempotency-key": uuid.uuid4().hex}
        request = urllib.request.Request(f"{URL}/_calls/{route}", json.dumps(arguments).encode(), headers)
        with opener.open(request, timeout=30) as reply:
            return json.loads(reply.read() or "null")

    return call


def wait_until_serving():
    for _ in range(300):
        try:
            return urllib.request.urlopen(f"{URL}/healthz", timeout=5).close()
        except OSError:
            time.sleep(0.1)
    raise SystemExit("the server didn't start")


def mailed_code(log):
    printed = ""
    for _ in range(300):
        printed += log.read()
        if link := re.search(r"https?://\S+#([\w.~-]+)[^\w.~-]", printed):
            return link[1]
        time.sleep(0.1)
    raise SystemExit(f"no invitation was printed in: {printed}")


def invited(admin, name):
    weaver, email = new_client(), f"{name.lower()}@example.com"
    with open(LOG) as log:
        log.seek(0, os.SEEK_END)
        admin("people/invite", name=name, email=email, role="weaver")
        weaver("reset/set_password", code=mailed_code(log), password=PASSWORD)
    weaver("account/sign_in", email=email, password=PASSWORD)
    return weaver


def weave_largest_rug():
    admin = new_client()
    admin("account/sign_in", email="admin@example.com", password=PASSWORD)
    ana, bea = invited(admin, "Ana"), invited(admin, "Bea")
    _, ana_id, bea_id = (person["id"] for person in admin("looms/candidates"))

    # Every knot is a run of its own.
    pattern = "\n".join(["RB" * (WIDTH // 2)] * LENGTH)
    plan = {"title": "Palace", "pattern": pattern, "yarns": admin("plans/starting_yarns")}
    rug = admin("plans/add", plan=plan)
    empty = admin("rugs/detail", id=rug)["seating"]
    admin("looms/assign", id=rug, change={"was": empty, "now": {**empty, "left_id": ana_id, "right_id": bea_id}})
    admin("plans/update", id=rug, change={"was": plan, "now": {**plan, "pattern": pattern[:-1] + "G"}})

    # With counts, this is as long as a pattern's text gets.
    saved = admin("plans/saved", id=rug)["plan"]
    counted = "\n".join(" ".join(row) for row in saved["pattern"].split("\n"))
    assert admin("plans/update", id=rug, change={"was": saved, "now": {**saved, "pattern": counted}}) == saved

    bench = ana("weaving/bench", id=rug)
    assert len(bench["runs"]) == len(bea("weaving/bench", id=rug)["runs"]) == WIDTH // 2
    ana("weaving/finish", id=rug, turn=bench["turn"])
    bea("weaving/unpick", id=rug, turn=bea("weaving/bench", id=rug)["turn"], rows=0, reason="")
    bea("weaving/withdraw", id=rug, turn=bea("weaving/bench", id=rug)["turn"])
    needed = {yarn["name"]: yarn["needed"] for yarn in admin("rugs/detail", id=rug)["yarns"]}
    assert needed == {"red": 159_900, "blue": 159_899, "green": 1}, needed

    def press(weaver, route, **arguments):
        weaver(f"weaving/{route}", id=rug, turn=weaver("weaving/bench", id=rug)["turn"], **arguments)

    def figures():
        weavers = admin("tally/for_period", first="2000-01-01", last="9999-12-31")["weavers"]
        return [[her["in_all"][column] for column in ("tied", "unpicked", "net")] for her in weavers]

    for _ in range(LENGTH):
        press(ana, "finish")
        press(bea, "finish")
    half = WIDTH * LENGTH // 2
    press(ana, "unpick", rows=LENGTH, reason="")
    assert figures() == [[half, half, 0]] * 2, figures()
    press(ana, "withdraw")
    assert figures() == [[half, 0, half]] * 2, figures()
    assert [credit["knots"] for credit in admin("rugs/detail", id=rug)["credits"]] == [half, half]


settings = {"ADMIN_EMAIL": "admin@example.com", "ADMIN_PASSWORD": PASSWORD, "SMTP": "log"}
with open(LOG, "w") as output:
    server = subprocess.Popen([os.environ["PROGRAM"]], env={**os.environ, **settings}, stdout=output, stderr=output)
try:
    wait_until_serving()
    weave_largest_rug()
finally:
    server.terminate()
    server.wait()
