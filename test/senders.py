#!/usr/bin/env -S python3 -B
"""Every command that a device sent whole counts, though it closes without TLS's close_notify."""
import random
import socket
import time

from devices import document, run, sends


def cork(device):
    """The end of the stream then arrives along with the last commands."""
    device.socket.setsockopt(socket.IPPROTO_TCP, socket.TCP_CORK, 1)


def done_and_half_close(relay):
    ann, bob = relay.open_pipe(bobs_buffer_size=None)
    chunks = [b"hello"] * 10
    cork(ann)
    ann.send(sends(chunks) + b"done\n")
    ann.close_sending_side()
    bob.expect(chunks, ["done", "bye partner-left"])


def reject_and_close(relay):
    ann, bob = relay.open_pipe(is_kept=True, bobs_buffer_size=None)
    chunks = document(10, 1000)
    ann.send(sends(chunks) + b"reject wrong file\n")
    ann.close()
    bob.expect(chunks, ["bye rejected wrong file"])


def close_partway_through_a_record(relay):
    ann, bob = relay.open_pipe()
    chunks = document(10, 1000)
    cork(ann)
    ann.send(sends(chunks) + b"done\n")
    socket.socket.sendall(ann.socket, b"\x17\x03\x03\x00\x40cut")
    ann.close()
    bob.expect(chunks, ["done", "bye partner-left"])


def any_commands_and_close(relay, seed):
    """The seed draws the same case with TLS and without, and there's one right answer for both."""
    draw = random.Random(seed)
    is_kept, is_listening = draw.random() < 0.5, draw.random() < 0.7
    ann, bob = relay.open_pipe(is_kept)
    size = draw.choice([1, 1000, 16384, 65536])
    chunks = document(draw.randint(0, min(40, (262144 if is_kept else 1 << 20) // size)), size)
    left = "away" if is_kept else "bye partner-left"
    last, lines = draw.choice([
        (b"", [left]),
        (b"done\n", ["done", left]),
        (b"done\nreject why\n", ["done", "bye rejected why"]),
        (b"done", [left]),
        (b"send 5\nhe", [left]),
    ])

    # A device that closes both sides is reset by any message, so only one that listens gets any.
    commands = [sends([chunk]) for chunk in chunks]
    answers = document(draw.randint(0, 3)) if is_listening else []
    replies = ["wrong-word"] * draw.randint(0, 3) if is_listening else []
    for _ in replies:
        commands.insert(draw.randint(0, len(commands)), b"confirm amber-otter\n")

    bob.send(sends(answers))
    time.sleep(1)
    if draw.random() < 0.5:
        cork(ann)
    ann.send(b"".join(commands) + last)
    ann.close_sending_side() if is_listening else ann.close()

    time.sleep(draw.choice([0, 1]))
    bob.expect(chunks, lines)
    if is_listening:
        time.sleep(1)
        ann.expect(answers, replies + ["bye rejected"] * (b"reject" in last))


run(
    [(done_and_half_close,), (reject_and_close,)] * 5
    + [(close_partway_through_a_record,)]
    + [(any_commands_and_close, seed) for seed in range(40)]
)
