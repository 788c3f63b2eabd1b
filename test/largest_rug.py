#!/usr/bin/env python3
"""Saves, edits and weaves the largest rug allowed, through the built server."""
import http.cookiejar
import json
import os
import subprocess
import time
import urllib.request
import uuid

WIDTH, LENGTH = 400, 800
URL = os.environ["URL"].rstrip("/")
opener = urllib.request.build_opener(urllib.request.HTTPCookieProcessor(http.cookiejar.CookieJar()))


def call(route, **arguments):
    headers = {"content-type": "application/json", "origin": URL, "idempotency-key": uuid.uuid4().hex}
    request = urllib.request.Request(f"{URL}/_calls/{route}", json.dumps(arguments).encode(), headers)
    with opener.open(request, timeout=30) as reply:
        return json.loads(reply.read() or "null")


def wait_until_serving():
    for _ in range(300):
        try:
            return opener.open(f"{URL}/healthz", timeout=5).close()
        except OSError:
            time.sleep(0.1)
    raise SystemExit("the server didn't start")


def weave_largest_rug():
    call("account/sign_in", email="admin@example.com", password="a-long-password")
    call("people/invite", name="Bea", email="bea@example.com", role="weaver")
    admin, bea = (person["id"] for person in call("looms/candidates"))

    # Every knot is a run of its own.
    pattern = "\n".join(["RB" * (WIDTH // 2)] * LENGTH)
    plan = {"title": "Palace", "pattern": pattern, "yarns": call("plans/starting_yarns")}
    rug = call("plans/add", plan=plan)
    empty = call("rugs/detail", id=rug)["seating"]
    call("looms/assign", id=rug, change={"was": empty, "now": {**empty, "left_id": admin, "right_id": bea}})
    call("plans/update", id=rug, change={"was": plan, "now": {**plan, "pattern": pattern[:-1] + "G"}})

    bench = call("weaving/bench", id=rug)
    assert len(bench["runs"]) == WIDTH // 2
    call("weaving/finish", id=rug, turn=bench["turn"])
    needed = {yarn["name"]: yarn["needed"] for yarn in call("rugs/detail", id=rug)["yarns"]}
    assert needed == {"red": 159_900, "blue": 159_899, "green": 1}, needed


settings = {"ADMIN_EMAIL": "admin@example.com", "ADMIN_PASSWORD": "a-long-password", "SMTP": "log"}
server = subprocess.Popen([os.environ["PROGRAM"]], env={**os.environ, **settings})
try:
    wait_until_serving()
    weave_largest_rug()
finally:
    server.terminate()
    server.wait()
