"""Two who confirm in time get their pipe, though a crowd holds up their verdict."""
import itertools
import random
import resource
import time

from devices import Device, run


def confirm_behind_a_crowd(relay):
    """They confirm late, so that the verdict comes after their minute on a fast machine too."""
    ann, bob, word = relay.match()
    shown_at = time.monotonic()
    crowd = []
    time.sleep(40)
    for _ in range(900):
        crowd.append(Device(relay))

    time.sleep(max(0, shown_at + 54 - time.monotonic()))
    draw = random.Random(1)
    for device in crowd:
        times = itertools.accumulate(draw.randint(150, 900) for _ in range(64))
        device.send(b"taps %s\n" % b" ".join(b"%d" % tap for tap in times))

    time.sleep(max(0, shown_at + 58 - time.monotonic()))
    for device in ann, bob:
        device.send(b"confirm %s\n" % word)
    for device in ann, bob:
        assert (lines := (device.line(), device.line())) == ("confirmed", "open"), lines
    print(f"The pipe opened {time.monotonic() - shown_at:.0f} s after the word.")


_, most_files = resource.getrlimit(resource.RLIMIT_NOFILE)
resource.setrlimit(resource.RLIMIT_NOFILE, (most_files, most_files))
run([(confirm_behind_a_crowd,)])
