#!/usr/bin/env python3
"""Races the left of the example's beat against the right, as README.md has it."""
import json
import re
from pathlib import Path

from readback import EXAMPLE
from umpire import judge

readme = (Path(__file__).resolve().parent.parent / "README.md").read_text()
plans = json.loads(re.search(r'(?ms)^"plans": (.*?^]),$', readme)[1])
assert judge({**EXAMPLE, "plans": plans}).printed in readme, "README.md is out of date"
