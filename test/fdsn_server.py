# Stands in for FDSN archives, over real HTTP. It has its own Steim-2 encoder, written from the SEED
# manual, and shares no code with the program. Times are in microseconds.
import bisect
import datetime
import http.server
import struct
import threading

EPOCH = datetime.datetime(1970, 1, 1)
MICROSECOND = datetime.timedelta(microseconds=1)

# The ways to fill a word, fullest first: how many differences, their bits, the code, the top bits.
PACKINGS = [(7, 4, 3, 2), (6, 5, 3, 1), (5, 6, 3, 0), (4, 8, 1, 0), (3, 10, 2, 3), (2, 15, 2, 2), (1, 30, 2, 1)]


def micros(text):
    return (datetime.datetime.fromisoformat(text.rstrip("Z")) - EPOCH) // MICROSECOND


def steim2(values, frame_count):
    """Packs as many values as fit in the frames, and returns their count and the frames."""
    differences = [0] + [b - a for a, b in zip(values, values[1:])]
    sizes = [(d if d >= 0 else ~d).bit_length() + 1 for d in differences]
    frames = [[0] * 16 for _ in range(frame_count)]
    done = 0
    for number, frame in enumerate(frames):
        for index in range(3 if number == 0 else 1, 16):
            for count, bits, code, top in PACKINGS:
                if done + count <= len(values) and max(sizes[done:done + count]) <= bits:
                    word = 0
                    for difference in differences[done:done + count]:
                        word = word << bits | difference & ((1 << bits) - 1)
                    frame[index] = word | top << 30
                    frame[0] |= code << (30 - 2 * index)
                    done += count
                    break
    frames[0][1:3] = values[0] & 0xFFFFFFFF, values[done - 1] & 0xFFFFFFFF
    return done, b"".join(struct.pack(">16I", *frame) for frame in frames)


def encode(start, hertz, values, power=9, most=721):
    """Yields each record's first and last times, and its bytes after the channel's name.

    A record has 2 ** power bytes, and at most `most` values."""
    done, frame_count = 0, 2 ** power // 64 - 1
    while done < len(values):
        count, frames = steim2(values[done:done + most], frame_count)
        first = start + done * 1_000_000 // hertz
        t = EPOCH + first * MICROSECOND
        header = struct.pack(
            ">HHBBBxHHhhBBBBiHH", t.year, t.timetuple().tm_yday, t.hour, t.minute, t.second,
            t.microsecond // 100, count, hertz, 1, 0, 0, 0, 2, 0, 64, 48)
        blockettes = struct.pack(">HHBBBxHHBbxB", 1000, 56, 11, 1, power, 1001, 0, 100, t.microsecond % 100, frame_count)
        yield first, first + (count - 1) * 1_000_000 // hertz, header + blockettes + frames
        done += count


class Archive:
    """Has the same records for every channel. `cut_replies` replies break off halfway."""

    def __init__(self, records, hertz, scale=1500, cut_replies=0):
        self.records = sorted(records)
        self.ends = [last for _, last, _ in self.records]
        self.hertz, self.scale, self.cut_replies = hertz, scale, cut_replies

    def dataselect(self, network, station, location, channel, start, end):
        name = f"000001D {station:5}{location.strip('-'):2}{channel}{network:2}".encode()
        at, end = bisect.bisect_left(self.ends, micros(start)), micros(end)
        while at < len(self.records) and self.records[at][0] <= end:
            yield name + self.records[at][2]
            at += 1

    def station(self, *words):
        codes = "|".join(words[:4])
        yield f"{codes}|0|0|0|0|0|0|STS-2|{self.scale}|1|M/S|{self.hertz}|2000-01-01T00:00:00|\n".encode()


def serve(port, archives):
    """Serves each archive under its name, until the script ends."""

    class Handler(http.server.BaseHTTPRequestHandler):
        def do_POST(self):
            _, name, _, service, _, _ = self.path.split("/")
            archive = archives[name]
            lines = self.rfile.read(int(self.headers["Content-Length"])).decode().splitlines()
            answer = getattr(archive, service)
            body = b"".join(part for line in lines if "=" not in line for part in answer(*line.split()))
            self.send_response(200 if body else 204)
            self.send_header("Content-Length", str(len(body)))
            self.end_headers()
            if archive.cut_replies and service == "dataselect":
                archive.cut_replies -= 1
                body = body[:len(body) // 2]
            self.wfile.write(body)

        def log_message(self, *_):
            pass

    server = http.server.ThreadingHTTPServer(("127.0.0.1", port), Handler)
    threading.Thread(target=server.serve_forever, daemon=True).start()
    return [{"name": name, "url": f"http://127.0.0.1:{server.server_port}/{name}"} for name in archives]
