#!/usr/bin/env python3
"""Races the left of the example's beat against the right, and a late start, as README.md has them."""
import json
import re
from pathlib import Path

from readback import EXAMPLE
from umpire import judge

readme = (Path(__file__).resolve().parent.parent / "README.md").read_text()
sides, late = re.findall(r'(?ms)^"plans": (.*?^]),$', readme)
for plans in [sides, late]:
    assert judge({**EXAMPLE, "plans": json.loads(plans)}).printed in readme, "README.md is out of date"
