#!/usr/bin/env python3
"""Runs README.md's example as it's written, and checks that it prints what README.md shows.

PROGRAM is the server's path, and PORT a free port.
"""
import os
import re
import shutil
import subprocess
import sys
from pathlib import Path

if not (shutil.which("curl") and shutil.which("jq")):
    Path(os.environ["SKIP_FILE"]).write_text("the example needs curl and jq")
    sys.exit()

readme = (Path(__file__).resolve().parent.parent / "README.md").read_text()


def blocks(kind):
    return "".join(re.findall(rf"^```{kind}\n(.*?)^```$", readme, re.MULTILINE | re.DOTALL))


Path("tmp").mkdir()
Path("tmp/main").symlink_to(os.environ["PROGRAM"])
stop_server_on_exit = "trap 'kill $SERVER 2> /dev/null || true; wait' EXIT\n"
ran = subprocess.run(["bash", "-e", "-o", "pipefail", "-c", stop_server_on_exit + blocks("sh")],
                     env=dict(os.environ, TMPDIR=os.getcwd()), stdout=subprocess.PIPE, text=True,
                     check=True)
assert ran.stdout and ran.stdout == blocks("text"), ran.stdout
