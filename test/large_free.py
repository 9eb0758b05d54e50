#!/usr/bin/env python3
# Fills the largest memory with pairs that link to each other, and frees half of each by hand.
import os
import subprocess
import xml.etree.ElementTree as ElementTree

pairs = range(125)
links = "\n".join(f"link owner{number} -> part{number} -> owner{number}" for number in pairs)
script = f"""memory 1000
new {" ".join(f"owner{number}:7 part{number}" for number in pairs)}
{links}
drop {" ".join(f"part{number}" for number in pairs)}
free {" ".join(f"owner{number}" for number in pairs)}
new late:7
"""


def run(*options):
    command = [os.environ["PROGRAM"], *options]
    return subprocess.run(command, input=script, text=True, capture_output=True, check=True).stdout


emptied = " late" * 7 + " ." * 993
leaked = " late" * 7 + " part0" + "".join(" ." * 7 + f" part{number}" for number in pairs[1:])
assert run("--map") == f"counting:{emptied}\nmarking:{leaked}\ncopying:{leaked}\n"

words = " ".join(" ".join(ElementTree.fromstring(run()).itertext()).split())
assert words.count("is freed by hand.") == 3 * len(pairs)
assert "pass begins" not in words
