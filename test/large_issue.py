#!/usr/bin/env python3
"""Fills an issue with far more articles than a real one has, each with the longest texts allowed.
Then it releases them all at once, kills the built server, and reads the pages back."""
import http.client
import json
import os
import subprocess
import time

ARTICLES, PAGES, FIRST_PAGE = 300, 999, 999_999
LOGIN = {"email": "admin@example.com", "password": "a-long-test-password"}
headers = {"content-type": "application/json", "origin": os.environ["URL"].rstrip("/")}


def call(export, **arguments):
    connection = http.client.HTTPConnection("127.0.0.1", int(os.environ["PORT"]), timeout=60)
    connection.request("POST", f"/_calls/{export}", json.dumps(arguments), headers)
    reply = connection.getresponse()
    body = reply.read()
    assert reply.status == 200, (export, reply.status, body)
    for cookie in reply.headers.get_all("set-cookie", []):
        if cookie.startswith("s="):
            headers["cookie"] = cookie.split(";")[0]
    return json.loads(body)


def sign_in_when_up():
    for _ in range(600):
        try:
            return call("account/sign_in", **LOGIN)
        except ConnectionError:
            time.sleep(0.1)
    raise SystemExit("The server didn't start.")


def with_server(work):
    settings = {"ADMIN_EMAIL": LOGIN["email"], "ADMIN_PASSWORD": LOGIN["password"]}
    server = subprocess.Popen([os.environ["PROGRAM"]], env=os.environ | settings)
    try:
        sign_in_when_up()
        return work()
    finally:
        server.kill()
        server.wait()


def fill_and_release():
    issue_id = call("issues/add", details={"volume": 1, "number": 1}, first_page=FIRST_PAGE)
    for number in range(ARTICLES):
        details = {"code": f"{number:030}", "title": "₂" * 400, "authors": "₂" * 400}
        article_id = call("articles/add", issue_id=issue_id, added={"details": details, "pages": 1})
        change = {"was": {"pages": 1}, "now": {"pages": PAGES, "is_firm": True, "note": "₂" * 500}}
        call("reports/save", issue_id=issue_id, id=article_id, change=change)

    preview = call("board/get", issue_id=issue_id)["releasable"]
    call("releases/release", issue_id=issue_id, preview=preview)
    return issue_id


filled_id = with_server(fill_and_release)
board = with_server(lambda: call("board/get", issue_id=filled_id))
assert board["is_complete"]
assert [entry["span"] for entry in board["entries"]] == [
    {"first": FIRST_PAGE + i * PAGES, "last": FIRST_PAGE + (i + 1) * PAGES - 1}
    for i in range(ARTICLES)
]
