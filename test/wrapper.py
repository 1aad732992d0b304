#!/usr/bin/env python3
# Adds the package to another project, as a user would, and calls a wrapper of it from Python.
import importlib
import re
import subprocess
import sys
import tempfile
import zipfile
from pathlib import Path

WRAPPER = """\
import apiary/beehive {
  BadSave, BadSkip, BadSpan, Counter, EarlierClock, OtherSettings, SetupError, ShortBuffer,
  describe_save,
}

export fn saved_reading(bytes: [u8]) -> Int fails BadSave { describe_save(bytes).reading }

// Counts a day, with a bee in every third tick, and saves it at 86,400.
export fn save_a_day(edit page: [u8]) fails SetupError | ShortBuffer {
  var counter = Counter(86_400, 0.05)
  for tick in 1..=86_400 { counter.tick(tick % 3 == 0) }
  counter.save(edit page, 86_400)
}

export fn bees_after(
  bytes: [u8],
  window: Int,
  reading: Int,
  silence: Int,
  span: Int,
) -> Int fails SetupError | BadSave | OtherSettings | EarlierClock | BadSkip | BadSpan {
  var counter = Counter.with_one_in(window, 20)
  counter.restore(bytes, reading)
  counter.skip(silence)
  counter.estimate(span)
}
"""


# The types that the public functions of some source can fail with.
def failures_in(source):
    code = re.sub(r"//.*", "", source)
    lists = re.findall(r"^(?:pub|export) [^{]*\bfails ([^{]+)\{", code, re.MULTILINE)
    return {name.strip() for names in lists for name in names.split("|")}


def build(project):
    (project / "package.stet").write_text(Path("package.stet").read_text())
    (project / "wrapper.stet").write_text(WRAPPER)
    subprocess.run(["stet", "add", Path.cwd(), "apiary/beehive"], cwd=project, check=True)
    subprocess.run(
        ["stet", "build", "wrapper.stet", "--dev", "--lib", "python", "-o", "dist"],
        cwd=project,
        check=True,
    )

    [wheel] = project.glob("dist/*.whl")
    zipfile.ZipFile(wheel).extractall(project / "unpacked")
    sys.path.insert(0, str(project / "unpacked"))
    return importlib.import_module("stet_wrapper")


def failure_of(call, *args):
    try:
        call(*args)
    except Exception as failure:
        return failure
    raise AssertionError(f"{call.__name__} didn't fail")


# A failure that's added to the package has to be added here too.
assert failures_in(WRAPPER) == failures_in(Path("beehive.stet").read_text())

with tempfile.TemporaryDirectory() as folder:
    wrapper = build(Path(folder))
    blank = bytes([255]) * 4096
    page = bytearray(blank)
    wrapper.save_a_day(page)
    assert wrapper.saved_reading(page) == 86_400
    assert failure_of(wrapper.saved_reading, blank) == wrapper.BadSave.blank

    assert wrapper.bees_after(page, 86_400, 86_400, 0, 86_400) == 27_776
    for args, expected in [
        ((page, 0, 86_400, 0, 60), wrapper.SetupError.bad_window(0)),
        ((page[:100], 86_400, 86_400, 0, 60), wrapper.BadSave.cut_short),
        ((page, 604_800, 86_400, 0, 60), wrapper.OtherSettings(86_400, 20)),
        ((page, 86_400, 0, 0, 60), wrapper.EarlierClock(86_400, 0)),
        ((page, 86_400, 86_400, -1, 60), wrapper.BadSkip(-1)),
        ((page, 86_400, 86_400, 0, -1), wrapper.BadSpan(-1, 86_400)),
    ]:
        assert failure_of(wrapper.bees_after, *args) == expected, expected

    assert failure_of(wrapper.save_a_day, bytearray(10)) == wrapper.ShortBuffer(10, 664)
