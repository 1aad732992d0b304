#!/usr/bin/env python3
# Adds the package to another project, as a user would, and calls a wrapper of it from Python.
import importlib
import subprocess
import sys
import tempfile
import zipfile
from pathlib import Path

WRAPPER = """\
import apiary/beehive { BadSave, Counter, SetupError, ShortBuffer, describe_save }

export fn saved_reading(bytes: [u8]) -> Int fails BadSave { describe_save(bytes).reading }

// Counts a day, with a bee in every third tick, and saves it at 86,400.
export fn save_a_day(edit page: [u8]) fails SetupError | ShortBuffer {
  var counter = Counter(86_400, 0.05)
  for tick in 1..=86_400 { counter.tick(tick % 3 == 0) }
  counter.save(edit page, 86_400)
}
"""


def build(project):
    (project / "package.stet").write_text(Path("package.stet").read_text())
    (project / "wrapper.stet").write_text(WRAPPER)
    subprocess.run(["stet", "add", Path.cwd(), "apiary/beehive"], cwd=project, check=True)
    subprocess.run(
        ["stet", "build", "wrapper.stet", "--dev", "--lib", "python", "-o", "dist"],
        cwd=project,
        check=True,
    )

    [wheel] = project.glob("dist/*.whl")
    zipfile.ZipFile(wheel).extractall(project / "unpacked")
    sys.path.insert(0, str(project / "unpacked"))
    return importlib.import_module("stet_wrapper")


def failure_of(call, *args):
    try:
        call(*args)
    except Exception as failure:
        return failure
    raise AssertionError(f"{call.__name__} didn't fail")


with tempfile.TemporaryDirectory() as folder:
    wrapper = build(Path(folder))
    blank = bytes([255]) * 4096
    page = bytearray(blank)
    wrapper.save_a_day(page)
    assert wrapper.saved_reading(page) == 86_400
    assert failure_of(wrapper.saved_reading, blank) == wrapper.BadSave.blank
