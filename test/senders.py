#!/usr/bin/env -S python3 -B
"""Every command that a device sent whole counts, though it closes without TLS's close_notify."""
import socket

from devices import document, run, sends


def cork(device):
    """The end of the stream then arrives along with the last commands."""
    device.socket.setsockopt(socket.IPPROTO_TCP, socket.TCP_CORK, 1)


def done_and_half_close(relay):
    ann, bob = relay.open_pipe(bobs_buffer_size=None)
    chunks = [b"hello"] * 10
    cork(ann)
    ann.send(sends(chunks) + b"done\n")
    ann.close_sending_side()
    bob.expect(chunks, ["done", "bye partner-left"])


def reject_and_close(relay):
    ann, bob = relay.open_pipe(is_kept=True, bobs_buffer_size=None)
    chunks = document(10, 1000)
    ann.send(sends(chunks) + b"reject wrong file\n")
    ann.close()
    bob.socket.settimeout(20)
    bob.expect(chunks, ["bye rejected wrong file"])


run([(done_and_half_close,), (reject_and_close,)] * 5)
