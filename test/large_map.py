#!/usr/bin/env python3
# Maps the largest memory after ten passes.
import os
import subprocess

names = " ".join(f"o{number}" for number in range(1000))
script = f"memory 1000\nnew {names}\n" + "collect\n" * 10
command = [os.environ["PROGRAM"], "--map"]
printed = subprocess.run(command, input=script, text=True, capture_output=True, check=True).stdout
assert printed == f"counting: {names}\nmarking: {names}\ncopying: {names}\n"
