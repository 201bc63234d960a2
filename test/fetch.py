#!/usr/bin/env python3
# Runs the built program against archives on a real socket, and checks every cell that it writes.
# The window is HOURS long at 100 Hz, and the best archive has a gap every 20 seconds.
import json
import os
import pathlib
import random
import resource
import signal
import subprocess
import time

from fdsn_server import Archive, encode, micros, serve

HOURS = int(os.environ.get("HOURS", 2))
HERTZ, PERIOD = 100, 10_000
COUNT = HOURS * 3600 * HERTZ
START = micros("2020-02-29T23:00:00.001234")

# The noise grows and shrinks, so that every size of difference is used.
random.seed(1)
motion = [random.getrandbits(2 + i // 50 % 20) - 1000 for i in range(COUNT)]


def records(ranges, offset, jitter=0):
    """Each archive adds its own offset to the values, so that they all disagree."""
    for low, high in ranges:
        yield from encode(START + low * PERIOD + jitter, HERTZ, [v + offset for v in motion[low:high]])


def fetch(out, archives, port, *options, before_start=None):
    pathlib.Path("archives.json").write_text(json.dumps(serve(port, archives)))
    began = time.time()
    run = subprocess.run([
        os.environ["PROGRAM"], "fetch", "--quakes", "quakes.csv", "--stations", "stations.csv",
        "--archives", "archives.json", "--out", out, "--before", "0s", "--after", f"{HOURS * 3600 - 1}s",
        *options], preexec_fn=before_start)
    print(f"{out}: {time.time() - began:.1f} s")
    return run.returncode, json.loads(pathlib.Path(out, "quake/XX.ONE..HH.json").read_text())


def check_cells(out, manifest, expected_source):
    [entry] = manifest["sets"]
    assert entry["rows"] == COUNT and entry["sample_rate"] == HERTZ, entry["rows"]
    for column in entry["columns"]:
        stated = [None] * COUNT
        for source in column["sources"]:
            stated[source["first_row"]:source["first_row"] + source["rows"]] = [source["archive"]] * source["rows"]
        assert stated == expected_source

    with open(f"{out}/quake/{entry['file']}") as lines:
        assert next(lines) == "time,HHZ,HHN,HHE\n"
        for row, (line, source) in enumerate(zip(lines, expected_source, strict=True)):
            stamp, *cells = line.rstrip("\n").split(",")
            value = str(motion[row] + {"best": 0, "mirror": 2}[source]) if source else ""
            assert cells == [value] * 3 and micros(stamp) == START + row * PERIOD, line


def files_in(out):
    return {path.name: path.read_bytes() for path in pathlib.Path(out, "quake").iterdir() if path.is_file()}


def limit_file_size():
    signal.signal(signal.SIGXFSZ, signal.SIG_IGN)
    resource.setrlimit(resource.RLIMIT_FSIZE, (100_000, 100_000))


pathlib.Path("quakes.csv").write_text("id,time,latitude,longitude,depth\nquake,2020-02-29T23:00:00Z,0,0,0\n")
pathlib.Path("stations.csv").write_text("network,station,location,band,latitude,longitude\nXX,ONE,,HH,0,0\n")
port = int(os.environ["PORT"])  # Only the next few are ours too, so some runs pass 0 for any free port.

blocks = range(0, COUNT, 2000)
best = list(records([(at, at + 1500) for at in blocks], 0))
regained = list(records([(at + 1500, at + 2000) for at in blocks], 1))
mirror = list(records([(0, 1600), (1700, COUNT)], 2, jitter=-900))

# The best archive's first reply breaks off, the second has another gain, and the mirror has a gap.
code, manifest = fetch("patched", {
    "best": Archive(best, HERTZ, cut_replies=1),
    "regained": Archive(regained, HERTZ, scale=3000),
    "mirror": Archive(mirror, HERTZ),
}, port)
assert code == 1 and manifest["troubles"] == [], manifest["troubles"]
check_cells("patched", manifest, [
    "best" if row % 2000 < 1500 else None if 1600 <= row < 1700 else "mirror" for row in range(COUNT)])
assert [(hole["start"], hole["end"]) for hole in manifest["holes"]] == [
    ("2020-02-29T23:00:15.996234Z", "2020-02-29T23:00:16.996234Z")] * 3
assert len(manifest["refused"]) == 3 * len(blocks)
assert {(r["archive"], r["reason"]) for r in manifest["refused"]} == {("regained", "different_instrument")}

# When every reply breaks off, the records that did arrive are used, and the exit code says so.
code, manifest = fetch("broken", {
    "best": Archive(best, HERTZ, cut_replies=3),
    "mirror": Archive(mirror, HERTZ),
}, port + 1)
assert code == 3 and {trouble["archive"] for trouble in manifest["troubles"]} == {"best"}
assert [column["sources"][0]["archive"] for column in manifest["sets"][0]["columns"]] == ["best", "best", "mirror"]

# With the best archive left out, every cell is the mirror's. The best one would have had trouble.
code, manifest = fetch("mirrored", {
    "best": Archive(best, HERTZ, cut_replies=3),
    "mirror": Archive(list(records([(0, COUNT)], 2)), HERTZ),
}, 0, "--without", "best")
assert code == 0 and manifest["troubles"] == []
check_cells("mirrored", manifest, ["mirror"] * COUNT)

# A resume keeps the broken recording if the best archive has lost one record or is left out, or if
# it can't write.
broken = files_in("broken")
archives = {"best": Archive(best[1:], HERTZ), "mirror": Archive(mirror, HERTZ)}
code, _ = fetch("broken", archives, port + 2, "--resume")
assert code == 3 and files_in("broken") == broken

archives["best"] = Archive(best, HERTZ)
code, _ = fetch("broken", archives, 0, "--resume", "--without", "best")
assert code == 3 and files_in("broken") == broken

code, _ = fetch("broken", archives, port + 3, "--resume", before_start=limit_file_size)
assert code == 4 and files_in("broken") == broken

# Otherwise it's replaced, and nothing else is left.
code, manifest = fetch("broken", archives, port + 4, "--resume")
assert code == 1 and manifest["troubles"] == []
assert sorted(os.listdir("broken/quake")) == ["XX.ONE..HH.1.csv", "XX.ONE..HH.json"]
assert files_in("broken")["XX.ONE..HH.1.csv"] == files_in("patched")["XX.ONE..HH.1.csv"]
