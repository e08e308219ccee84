#!/usr/bin/env python3
"""Works the built server on issues with far more articles than a real one has, each with the
longest texts allowed. Each `with_server` starts the server and then kills it, so what the next one
reads has outlasted a crash. The four jobs are called at the end."""
import os
import subprocess

from built_server import call, with_server

ARTICLES, PAGES, FIRST_PAGE = 300, 999, 999_999


def fill(volume, number, first_page=None, estimate_at=None):
    issue_id = call("issues/add", details={"volume": volume, "number": number}, first_page=first_page)
    for place in range(ARTICLES):
        details = {"code": f"{volume}-{number}-{place:026}", "title": "₂" * 400, "authors": "₂" * 400}
        article_id = call("articles/add", issue_id=issue_id, added={"details": details, "pages": 1})
        report = {"pages": PAGES, "is_firm": place != estimate_at, "note": "₂" * 500}
        call("reports/save", issue_id=issue_id, id=article_id, change={"was": {"pages": 1}, "now": report})
    return issue_id


def spans_from(first_page, count):
    return [{"first": first_page + i * PAGES, "last": first_page + (i + 1) * PAGES - 1} for i in range(count)]


def as_shown(entry):
    return {"details": entry["details"], "report": entry["report"]}


def second_volume():
    return call("plan/of_volume", number=2)


def check_releasing_a_whole_issue():
    """Fills Vol. 1, No. 1 from the highest first page, and releases all of it at once."""

    def fill_and_release():
        issue_id = fill(1, 1, FIRST_PAGE)
        preview = call("board/get", issue_id=issue_id)["releasable"]
        call("releases/release", issue_id=issue_id, preview=preview)
        return issue_id

    filled_id = with_server(fill_and_release)
    board = with_server(lambda: call("board/get", issue_id=filled_id))
    assert board["is_complete"]
    assert [entry["span"] for entry in board["entries"]] == spans_from(FIRST_PAGE, ARTICLES)


def check_holding_over():
    """Fills two issues of Vol. 2, and holds over a blocker that all the others wait behind.
    Returns their boards."""

    def fill_and_hold_over():
        issue_id = fill(2, 1, 1, estimate_at=0)
        fill(2, 2)
        preview = call("plan/around", issue_id=issue_id)["hold_over"]["possible"]
        call("hold_over/send", seen=preview)
        return preview["freed_here"] + preview["freed_in_target"]

    freed = with_server(fill_and_hold_over)
    plan = with_server(second_volume)
    rows = [{"id": row["id"], "span": row["span"]} for issue in plan["boards"] for row in issue["entries"]]
    assert [line["span"] for line in freed] == spans_from(1, 2 * ARTICLES - 1)
    assert rows[:-1] == freed
    assert plan["outlook"]["last_page"] == freed[-1]["span"]["last"]
    return plan["boards"]


def check_removing_and_putting_back(board):
    """Removes all of an issue's articles and puts them back, which leaves its board as it was."""

    def remove_all():
        for entry in board["entries"]:
            call("articles/remove", issue_id=board["id"], id=entry["id"], seen=as_shown(entry))

    def put_all_back():
        for article in call("board/removed", issue_id=board["id"]):
            call("articles/put_back", issue_id=board["id"], id=article["id"])
        assert call("board/removed", issue_id=board["id"]) == []
        return call("board/get", issue_id=board["id"])

    with_server(remove_all)
    assert with_server(put_all_back) == board


def check_a_transfer_and_its_backup(source, target):
    """Moves an article between the issues of Vol. 2, and then starts the server on a backup."""
    entry = source["entries"][0]

    def transfer_and_back_up():
        names = {"target_id": target["id"], "target_name": target["name"]}
        call("articles/transfer", issue_id=source["id"], id=entry["id"], seen=as_shown(entry), **names)
        subprocess.run([os.environ["BIN"] + "/backup", "--from", "data", "--to", "backup"], check=True)
        return second_volume()

    moved = with_server(transfer_and_back_up)
    assert moved["boards"][1]["entries"][-1]["id"] == entry["id"]
    assert with_server(second_volume, settings={"DATA": "backup"}) == moved


check_releasing_a_whole_issue()
first_board, second_board = check_holding_over()
check_removing_and_putting_back(second_board)
check_a_transfer_and_its_backup(first_board, second_board)
