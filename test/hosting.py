#!/usr/bin/env python3
"""Follows README.md's "Putting it online" in a clean copy of the project. A release makes checks
that `stet prove` and `stet test` don't, so nothing else shows that one can be built."""
import os
import platform
import shutil
import subprocess
from pathlib import Path

from built_server import call, with_server

RELEASE = "stet release --verify --target x86_64-linux-gnu"

if (platform.system(), platform.machine()) != ("Linux", "x86_64"):
    Path(os.environ["SKIP_FILE"]).write_text("The release is for Linux on x86-64.")
    raise SystemExit

leftovers = shutil.ignore_patterns(".*", "data", "out", "tmp", "dist", "node_modules")
copy = shutil.copytree(Path(__file__).parent.parent, Path("copy").absolute(), ignore=leftovers)
assert RELEASE in (copy / "README.md").read_text()

# The run that started this script has the tests.
subprocess.run(RELEASE.split() + ["--no-tests"], cwd=copy, check=True)
assert with_server(lambda: call("issues/list"), copy / "out/main") == []
