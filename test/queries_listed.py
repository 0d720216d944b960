#!/usr/bin/env python3
"""Fails if a query is missing from src/privacy.stet, whose proof covers only those that it calls."""
import pathlib
import re

source = pathlib.Path(__file__).resolve().parent.parent / "src"
exported = {
    (file.stem, name)
    for file in source.rglob("*.stet")
    for name in re.findall(r"^export query (\w+)", file.read_text(), re.MULTILINE)
}
listed = set(re.findall(r"it => (\w+)\.(\w+)\(", (source / "privacy.stet").read_text()))
assert exported, "no queries were found"
assert exported <= listed, f"add these to src/privacy.stet: {sorted(exported - listed)}"
