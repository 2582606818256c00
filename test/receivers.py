#!/usr/bin/env -S python3 -B
"""A slow receiver gets all that it's due, whatever it sends after its pipe has ended."""
import threading
import time

from devices import document, run, sends


def receipts_after_a_reject(relay):
    ann, bob = relay.open_pipe(is_kept=True)
    chunks = document(4)
    ann.send(sends(chunks) + b"reject wrong file\n")

    def report(count):
        time.sleep(3)
        bob.send(b"got %d\n" % count)

    bob.expect(chunks, ["bye rejected wrong file"], after_chunk=report)


def stray_tap_after_both_are_done(relay):
    ann, bob = relay.open_pipe()
    chunks = document(4)
    bob.send(b"done\n")
    ann.send(sends(chunks) + b"done\n")
    threading.Timer(3, bob.send, [b"taps 99999\n"]).start()
    bob.expect(chunks, ["done", "bye finished"], bytes_per_second=20_000)
    ann.expect([], ["done", "bye finished"])


def answers_after_the_sender_has_left(relay):
    ann, bob = relay.open_pipe()
    chunks = document(8)
    ann.send(sends(chunks) + b"done\n")
    ann.close_sending_side()

    def answer(_):
        time.sleep(3)
        bob.send(sends([b"ok"]))

    bob.expect(chunks, ["done", "bye partner-left"], after_chunk=answer)


run([
    (receipts_after_a_reject,),
    (stray_tap_after_both_are_done,),
    (answers_after_the_sender_has_left,),
])
