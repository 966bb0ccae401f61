#!/usr/bin/env python3
"""Runs README.md's example twice, so that the second time is on a lab that someone else has used."""
import os
import pathlib
import re
import shutil
import subprocess
import sys

from lab import serving

README = (pathlib.Path(__file__).parent.parent / "README.md").read_text()
[commands] = re.findall(r"```sh\n(.*?)```", README, re.DOTALL)
[shown] = re.findall(r"```text\n(.*?)```", README, re.DOTALL)
EXPORT = pathlib.Path("outcomes.csv")

if not (shutil.which("curl") and shutil.which("jq")):
    pathlib.Path(os.environ["SKIP_FILE"]).write_text("the example needs curl and jq")
    sys.exit()

with serving(log=subprocess.DEVNULL):
    for _ in range(2):
        example = commands.replace("http://127.0.0.1:8080", os.environ["URL"])
        printed = subprocess.check_output(["bash", "-eo", "pipefail", "-c", example], text=True, timeout=240)
        assert printed == shown, printed
        assert len(EXPORT.read_text().splitlines()) == 1 + 5000
        EXPORT.unlink()
