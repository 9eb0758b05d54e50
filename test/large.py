#!/usr/bin/env python3
# Draws a ring far larger than any lecture needs, and reads the picture with a real XML parser.
import os
import re
import subprocess
import xml.etree.ElementTree as ElementTree

size = 200
names = [f"o{number}" for number in range(size)]
script = f"""
title <Big> & "round"
new {" ".join(names)}
link {" -> ".join(names + names[:1])}
drop {" ".join(names[1:])}
collect
drop o0
collect
"""
run = subprocess.run(os.environ["PROGRAM"], input=script.encode(), capture_output=True, check=True)
picture = ElementTree.fromstring(run.stdout)
assert picture.findtext("{*}title") == '<Big> & "round"'

# A browser silently ignores an animation whose times are malformed.
animations = picture.findall(".//*[@keyTimes]")
assert len({animation.get("dur") for animation in animations}) == 1
for animation in animations:
    times = [float(time) for time in animation.get("keyTimes").split(";")]
    assert times[0] == 0 and times[-1] == 1 and times == sorted(times)
    assert len(times) == len(animation.get("values").split(";"))

meters = re.findall(r"(\d+) used \+ (\d+) free = (\d+) slots", " ".join(picture.itertext()))
assert {int(total) for _, _, total in meters} == {size, 2 * size}
assert all(int(used) + int(free) == int(total) for used, free, total in meters)
