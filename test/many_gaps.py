#!/usr/bin/env python3
# Patches a day at 1 Hz that lacks every fifth sample, from a mirror that sends a whole long record
# for each gap. Its reply has 209 MB, which is nearly all copies.
import json
import os
import pathlib
import subprocess
import time

from fdsn_server import Archive, encode, micros, serve

COUNT = 86_400
START = micros("2020-01-01T00:00:00")
motion = [k % 7 for k in range(COUNT)]

best = [record for k in range(0, COUNT, 5) for record in encode(START + k * 1_000_000, 1, motion[k:k + 4])]
mirror = list(encode(START, 1, motion, power=12, most=6000))
assert len(mirror) == 15

archives = serve(int(os.environ["PORT"]), {"a": Archive(best, 1), "b": Archive(mirror, 1)})
pathlib.Path("archives.json").write_text(json.dumps(archives))
pathlib.Path("quakes.csv").write_text("id,time,latitude,longitude,depth\nq,2020-01-01T00:00:00Z,0,0,0\n")
pathlib.Path("stations.csv").write_text("network,station,location,band,latitude,longitude\nXX,ONE,,BH,0,0\n")

began = time.time()
run = subprocess.run([
    os.environ["PROGRAM"], "fetch", "--quakes", "quakes.csv", "--stations", "stations.csv",
    "--archives", "archives.json", "--out", "out", "--before", "0s", "--after", f"{COUNT - 1}s"], timeout=45)
print(f"{time.time() - began:.1f} s")

manifest = json.loads(pathlib.Path("out/q/XX.ONE..BH.json").read_text())
assert run.returncode == 0 and manifest["holes"] == manifest["refused"] == []
[entry] = manifest["sets"]
for column in entry["columns"]:
    assert [(source["archive"], source["rows"]) for source in column["sources"]] == [("a", 4), ("b", 1)] * (COUNT // 5)

rows = pathlib.Path("out/q", entry["file"]).read_text().splitlines()[1:]
assert [row.split(",")[1:] for row in rows] == [[str(value)] * 3 for value in motion]
