#!/usr/bin/env python3
"""Follows README.md's "Putting it online" in a clean copy of the project. A build for hosting makes
checks that `stet prove` and `stet test` don't, so nothing else shows that one can be made."""
import json
import os
import platform
import re
import shutil
import subprocess
from concurrent.futures import ThreadPoolExecutor
from pathlib import Path

from built_server import FIRST_START, call, with_server

BUILD_COMMAND = "stet release --verify --target x86_64-linux-gnu"

if (platform.system(), platform.machine()) != ("Linux", "x86_64"):
    Path(os.environ["SKIP_FILE"]).write_text("The build is for Linux on x86-64.")
    raise SystemExit

leftovers = shutil.ignore_patterns(".*", "data", "out", "tmp", "dist", "node_modules")
copy = shutil.copytree(Path(__file__).parent.parent, Path("copy").absolute(), ignore=leftovers)
assert BUILD_COMMAND in (copy / "README.md").read_text()

# The run that started this script has the tests.
subprocess.run(BUILD_COMMAND.split() + ["--no-tests"], cwd=copy, check=True)

# There may be no Docker here, so this only checks that the container would start the server.
container = (copy / "Dockerfile").read_text()
assert "COPY out/ /app/" in container
[command] = json.loads(re.search(r"^CMD (.*)", container, re.MULTILINE)[1])
server = copy / command.replace("/app/", "out/")


def back_up(folder, new_folder):
    subprocess.run([copy / "out/backup", "--from", folder, "--to", new_folder], check=True)


def third_issue():
    issue_id = call("issues/list")[1]["id"]
    return (
        call("board/get", issue_id=issue_id),
        call("board/removed", issue_id=issue_id),
        call("history/page", issue_id=issue_id, cursor="")["lines"],
    )


def work_and_back_up():
    call("sample/load")
    board, _, _ = third_issue()
    call("releases/release", issue_id=board["id"], preview=board["releasable"])
    blocker = board["hold_up"]["blocker"]
    seen = {"details": blocker["details"], "report": blocker["report"]}
    call("articles/remove", issue_id=board["id"], id=blocker["id"], seen=seen)
    back_up("data", "backup")
    return third_issue()


saved = with_server(work_and_back_up, server, FIRST_START | {"DATA": "data"})
shutil.rmtree("data")
back_up("backup", "restored")
board, removed, history = with_server(third_issue, server, {"DATA": "restored", "DATA_THERE": "1"})
assert (board, removed, history) == saved
assert [row for row in board["entries"] if row["standing"] == "released"][-1]["span"]["last"] == 240
assert [article["code"] for article in removed] == ["JC-0398"]
assert [line["summary"].split()[0] for line in history] == ["removed", "released", "loaded"]


def back_up_while_busy():
    """Three callers save enough for the server to rewrite its log a few times. Returns each backup,
    with the articles that had been confirmed before it began."""
    issue_id = call("issues/add", details={"volume": 2, "number": 1}, first_page=1)
    confirmed, backups = [], {}

    def add(number):
        details = {"code": f"N{number}", "title": "₂" * 400, "authors": "₂" * 400}
        confirmed.append(call("articles/add", issue_id=issue_id, added={"details": details, "pages": 1}))

    with ThreadPoolExecutor(3) as callers:
        additions = [callers.submit(add, number) for number in range(150)]
        for number in range(0, 150, 15):
            additions[number].result()
            backups[f"busy{number}"] = set(confirmed)
            back_up("restored", f"busy{number}")

    return issue_id, backups


issue_id, backups = with_server(back_up_while_busy, server, {"DATA": "restored"})
for folder, confirmed in backups.items():
    board = with_server(lambda: call("board/get", issue_id=issue_id), server, {"DATA": folder})
    assert confirmed <= {row["id"] for row in board["entries"]}, folder
