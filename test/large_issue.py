#!/usr/bin/env python3
"""Fills an issue with far more articles than a real one has, each with the longest texts allowed.
Then it releases them all at once, kills the built server, and reads the pages back. It also
holds a blocker over between two issues of that size, and removes all of one's articles and puts
them back. Last, it moves an article between those two, and restores a backup of everything."""
import os
import subprocess

from built_server import call, with_server

ARTICLES, PAGES, FIRST_PAGE = 300, 999, 999_999


def fill(volume, number, first_page=None, estimate_at=None):
    issue_id = call("issues/add", details={"volume": volume, "number": number}, first_page=first_page)
    for place in range(ARTICLES):
        details = {"code": f"{volume}-{number}-{place:026}", "title": "₂" * 400, "authors": "₂" * 400}
        article_id = call("articles/add", issue_id=issue_id, added={"details": details, "pages": 1})
        report = {"pages": PAGES, "is_firm": place != estimate_at, "note": "₂" * 500}
        call("reports/save", issue_id=issue_id, id=article_id, change={"was": {"pages": 1}, "now": report})
    return issue_id


def spans_from(first_page, count):
    return [{"first": first_page + i * PAGES, "last": first_page + (i + 1) * PAGES - 1} for i in range(count)]


def fill_and_release():
    issue_id = fill(1, 1, FIRST_PAGE)
    preview = call("board/get", issue_id=issue_id)["releasable"]
    call("releases/release", issue_id=issue_id, preview=preview)
    return issue_id


def fill_and_hold_over():
    issue_id = fill(2, 1, 1, estimate_at=0)
    fill(2, 2)
    preview = call("plan/around", issue_id=issue_id)["hold_over"]["possible"]
    call("hold_over/send", seen=preview)
    return preview["freed_here"] + preview["freed_in_target"]


def remove_all(board):
    for entry in board["entries"]:
        seen = {"details": entry["details"], "report": entry["report"]}
        call("articles/remove", issue_id=board["id"], id=entry["id"], seen=seen)


def put_all_back(issue_id):
    for article in call("board/removed", issue_id=issue_id):
        call("articles/put_back", issue_id=issue_id, id=article["id"])
    assert call("board/removed", issue_id=issue_id) == []
    return call("board/get", issue_id=issue_id)


def transfer_and_back_up(source, target):
    entry = source["entries"][0]
    seen = {"details": entry["details"], "report": entry["report"]}
    names = {"target_id": target["id"], "target_name": target["name"]}
    call("articles/transfer", issue_id=source["id"], id=entry["id"], seen=seen, **names)
    subprocess.run([os.environ["BIN"] + "/backup", "--from", "data", "--to", "backup"], check=True)
    return call("plan/of_volume", number=2)


filled_id = with_server(fill_and_release)
board = with_server(lambda: call("board/get", issue_id=filled_id))
assert board["is_complete"]
assert [entry["span"] for entry in board["entries"]] == spans_from(FIRST_PAGE, ARTICLES)

freed = with_server(fill_and_hold_over)
plan = with_server(lambda: call("plan/of_volume", number=2))
rows = [{"id": row["id"], "span": row["span"]} for issue in plan["boards"] for row in issue["entries"]]
assert [line["span"] for line in freed] == spans_from(1, 2 * ARTICLES - 1)
assert rows[:-1] == freed
assert plan["outlook"]["last_page"] == freed[-1]["span"]["last"]

emptied = plan["boards"][1]
with_server(lambda: remove_all(emptied))
assert with_server(lambda: put_all_back(emptied["id"])) == emptied

moved = with_server(lambda: transfer_and_back_up(*plan["boards"]))
assert moved["boards"][1]["entries"][-1]["id"] == plan["boards"][0]["entries"][0]["id"]
assert with_server(lambda: call("plan/of_volume", number=2), settings={"DATA": "backup"}) == moved
