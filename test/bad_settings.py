#!/usr/bin/env python3
"""Starts the built server with each bad setting, which has to stop it before it makes a table."""
import os
import subprocess

from service import ADMIN, count_tables


def check_refused(name, **settings):
    others = {key: value for key, value in os.environ.items() if key != "ADMIN_TOKEN"}
    ended = subprocess.run(
        [os.environ["PROGRAM"]], env=others | settings, capture_output=True, text=True, timeout=60
    )
    assert ended.returncode == 2 and name in ended.stderr, ended
    assert count_tables() == 0


check_refused("ADMIN_TOKEN")
check_refused("ADMIN_TOKEN", ADMIN_TOKEN=ADMIN[:15])
check_refused("SHIFT_CHANGES", ADMIN_TOKEN=ADMIN, SHIFT_CHANGES="06:00,25:00")
