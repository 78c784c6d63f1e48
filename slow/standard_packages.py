#!/usr/bin/env python3
"""Times the real packages that have been slow, where this Python has them.

Run this with the built program's path in PROGRAM. The limits are the owner's, so a package that
passes one calls for a faster program.
"""
import os
import subprocess
import sysconfig
import time

SECONDS = {"tkinter": 30, "idlelib": 25, "site-packages/pip/_vendor/rich": 20, "unittest": 15,
           "site-packages/jinja2": 100}

for name, limit in SECONDS.items():
    parent, package = os.path.split(os.path.join(sysconfig.get_path("stdlib"), name))
    if not os.path.isdir(os.path.join(parent, package)):
        print(f"{package}: not installed")
        continue
    start = time.monotonic()
    run = subprocess.run([os.environ["PROGRAM"], package], cwd=parent, capture_output=True,
                         text=True, timeout=limit)
    assert run.stdout.splitlines()[-1].startswith("Inputs that are used again: "), run.stderr
    print(f"{package}: {time.monotonic() - start:.1f} s")
