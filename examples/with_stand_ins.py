# Runs a command while two stand-in archives answer on this machine, and lists them for it in
# out/archives.json. They have made-up motion at 20 Hz, for the earthquakes in quakes.csv.
import json
import math
import pathlib
import subprocess
import sys

sys.path.insert(0, str(pathlib.Path(__file__).resolve().parent.parent / "test"))
from fdsn_server import Archive, encode, micros, serve

HERTZ, PERIOD = 20, 50_000


def archive(*spans):
    """Each span is a date, a start and an end."""
    records = []
    for date, start, end in spans:
        times = range(micros(f"{date}T{start}"), micros(f"{date}T{end}"), PERIOD)
        motion = [round(1000 * math.sin(time // PERIOD % 200 * math.tau / 200)) for time in times]
        records += encode(times[0], HERTZ, motion)
    return Archive(records, HERTZ)


# The mirror has the 30 seconds that home lacks in 2011, but neither has 10 seconds in 2010.
maule = [("2010-02-27", "06:40:00", "07:00:00"), ("2010-02-27", "07:00:10", "08:00:00")]
home = archive(*maule, ("2011-03-11", "05:50:00", "06:00:00"), ("2011-03-11", "06:00:30", "07:30:00"))
mirror = archive(*maule, ("2011-03-11", "05:50:00", "07:30:00"))

pathlib.Path("out").mkdir(exist_ok=True)
pathlib.Path("out/archives.json").write_text(json.dumps(serve(0, {"home": home, "mirror": mirror})))
sys.exit(subprocess.run(sys.argv[1:]).returncode)
