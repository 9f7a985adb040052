#!/usr/bin/env python3
# A switch's programmer copies README.md's Python, so this plays it against replies of our own.
import calendar, contextlib, io, pathlib, random, struct, time
from unittest import mock

readme = (pathlib.Path(__file__).resolve().parent.parent / "README.md").read_text("utf-8")
example = readme.split("```python\n")[1].split("```")[0]
shown_output = readme.split("```text\n")[1].split("```")[0]


def utc(year, month=1, day=1, hour=0):
    return calendar.timegm((year, month, day, hour, 0, 0))


def label(unix_time, is_on):
    return time.strftime("%a %H:%M:%S UTC ", time.gmtime(unix_time)) + ("on" if is_on else "off")


# Returns the request that the example sends, and what it prints when it gets this schedule.
def play(now, is_on, changes, covered):
    ask_again = min(covered // 2, 86_400)
    reply = struct.pack(">4sIBBHqIIB", b"DSKR", 42, 2, 0, len(changes), now, ask_again, covered, is_on)
    for seconds in changes:
        is_on = not is_on
        reply += struct.pack(">I", is_on << 24 | seconds)

    with mock.patch("socket.socket") as socket, contextlib.redirect_stdout(io.StringIO()) as printed:
        socket.return_value.recv.return_value = reply
        exec(example, {})

    return socket.return_value.sendto.call_args.args[0], printed.getvalue()


# Returns the steps that follow the present state, without any remarks.
def steps_in(output):
    return [line.split(",")[0] for line in output.splitlines()[1:]]


# README.md shows the output for 20:00 on 6 January 2027. src/schedule.tests sends the same request
# then, and gets this reply.
evenings = [10_800, 70_739, 97_200, 157_218, 183_600, 243_699, 270_000, 330_182]
request, output = play(utc(2027, 1, 6, hour=20), True, evenings, covered=356_400)
assert request == bytes.fromhex(
    "44534b51 0000002a 02 01 0000 0311f0c8 fffe0cc8 00000000 00 3c 030506003c 0a05060078 7f 02ffe2 000564"
).ljust(64, b"\0"), request
assert output == shown_output, output
assert steps_in(output)[-2:] == ["Sun 15:43:02 UTC on", "Sun 23:00:00 UTC off"], output

# Whatever its schedule, a switch makes every change, and is off from the second that it runs out.
draw = random.Random(1)
for count in [0, 1, 2, 7, 8] * 20:
    now, is_on = draw.randrange(utc(2025), utc(2100)), draw.choice([False, True])
    *changes, covered = sorted(draw.sample(range(1, 15_552_001), count + 1))
    expected = [label(now + seconds, is_on == (i % 2 == 1)) for i, seconds in enumerate(changes)]
    _, output = play(now, is_on, changes, covered)
    steps = steps_in(output)
    assert steps == expected + [label(now + covered, False)], (is_on, changes, covered, steps)
