"""How long the relay lingers after a goodbye, for devices that take minutes over it."""
import time

from devices import document, run, sends


def slow_reader_that_keeps_sending(relay, buffer_size, chunk_count, bytes_per_second):
    ann, bob = relay.open_pipe(bobs_buffer_size=buffer_size)
    chunks = document(chunk_count)
    ann.send(sends(chunks) + b"reject wrong file\n")
    bob.expect(chunks, ["bye rejected wrong file"], bytes_per_second, lambda _: bob.send(b"taps 1\n"))


def sender_that_never_reads(relay, chunk_count):
    ann, bob = relay.open_pipe()
    ann.send(sends(document(chunk_count)) + b"reject\n")
    start = time.monotonic()
    try:
        while time.monotonic() - start < 80:
            time.sleep(0.5)
            bob.send(b"taps 1\n")
    except OSError:
        pass
    assert 60 <= time.monotonic() - start < 75, time.monotonic() - start


run([
    (slow_reader_that_keeps_sending, 65536, 16, 6000),
    (slow_reader_that_keeps_sending, 4 << 20, 32, 20_000),  # Its system takes it all at once.
    (sender_that_never_reads, 1),
    (sender_that_never_reads, 4),
])
