#!/usr/bin/env python3
# Riddles the largest memory with holes, and checks the map and the picture's meters.
import os
import re
import subprocess
import xml.etree.ElementTree as ElementTree

pairs = range(125)
script = f"""memory 1000
new {" ".join(f"hole{number}:7 kept{number}" for number in pairs)}
drop {" ".join(f"hole{number}" for number in pairs)}
new big:8
"""


def run(*options):
    command = [os.environ["PROGRAM"], *options]
    return subprocess.run(command, input=script, text=True, capture_output=True, check=True).stdout


holes = "".join(" ." * 7 + f" kept{number}" for number in pairs) + " (out of memory at line 4)"
packed = "".join(f" kept{number}" for number in pairs) + " big" * 8 + " ." * 867
assert run("--map") == f"counting:{holes}\nmarking:{holes}\ncopying:{packed}\n"

words = " ".join(" ".join(ElementTree.fromstring(run()).itertext()).split())
assert words.count("8 slots needed, 875 free, longest free run 7.") == 2
meters = re.findall(r"(\d+) used \+ (\d+) free = ([\d,]+) slots", words)
assert {(int(used) + int(free), total) for used, free, total in meters} == {(1000, "1,000"), (2000, "2,000")}
