#!/usr/bin/env -S python3 -B
"""Passes a document between two devices over TLS, and checks that plain text is refused."""
import os
import socket
import subprocess

from devices import document, run, sends


def document_passes(relay):
    ann, bob = relay.open_pipe()
    word_line = ann.lines_read[1]
    assert ann.lines_read == bob.lines_read == ["heard", word_line, "confirmed", "open"]

    [chunk] = document(1)
    ann.send(sends([chunk]) + b"done\n")
    bob.send(b"done\n")
    assert bob.input.read() == b"data 65536\n" + chunk + b"done\nbye finished\n"
    assert ann.input.read() == b"done\nbye finished\n"


def plain_text_is_refused(relay):
    with socket.create_connection(("127.0.0.1", relay.port), timeout=20) as plain:
        plain.sendall(b"taps 0 220 900\n")
        try:
            reply = plain.recv(100)
        except ConnectionResetError:
            reply = b""
        assert b"heard" not in reply


def certificate_needs_its_key(_relay):
    command = [os.environ["PROGRAM"], "--listen", "127.0.0.1:0", "--cert", "cert.pem"]
    assert subprocess.run(command, capture_output=True, timeout=20).returncode == 2


run(
    [(document_passes,), (plain_text_is_refused,), (certificate_needs_its_key,)],
    tls_choices=[True],
)
