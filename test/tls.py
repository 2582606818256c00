#!/usr/bin/env python3
"""Passes a document between two devices over TLS, and checks that plain text is refused."""
import os
import shutil
import socket
import ssl
import subprocess
import sys

if not shutil.which("openssl"):
    with open(os.environ["SKIP_FILE"], "w") as skip:
        skip.write("openssl is needed to make a certificate")
    sys.exit(0)

subprocess.run(
    "openssl req -x509 -newkey ec -pkeyopt ec_paramgen_curve:P-256 -nodes -days 1 -subj /CN=relay"
    " -addext subjectAltName=IP:127.0.0.1 -out cert.pem -keyout key.pem".split(),
    check=True,
    capture_output=True,
)

address = ("127.0.0.1", int(os.environ["PORT"]))
command = [os.environ["PROGRAM"], "--listen", "%s:%d" % address, "--cert", "cert.pem"]
assert subprocess.run(command, capture_output=True, timeout=20).returncode == 2, "it needs --key"


def connect():
    context = ssl.create_default_context(cafile="cert.pem")
    plain = socket.create_connection(address, timeout=20)
    return context.wrap_socket(plain, server_hostname=address[0]).makefile("rwb")


def send(device, data):
    device.write(data)
    device.flush()


server = subprocess.Popen(command + ["--key", "key.pem"], stdout=subprocess.PIPE)
try:
    assert server.stdout.readline().startswith(b"listening")
    ann, bob = devices = connect(), connect()
    for device in devices:
        send(device, b"taps 0 220 900 1250 2100 2290 2800 3090\n")
    for device in devices:
        assert device.readline() == b"heard\n"
        send(device, device.readline().replace(b"word", b"confirm"))
    for device in devices:
        assert device.readline() + device.readline() == b"confirmed\nopen\n"

    document = os.urandom(65536)
    send(ann, b"send 65536\n" + document + b"done\n")
    send(bob, b"done\n")
    assert bob.read() == b"data 65536\n" + document + b"done\nbye finished\n"
    assert ann.read() == b"done\nbye finished\n"

    with socket.create_connection(address, timeout=20) as plain:
        plain.sendall(b"taps 0 220 900\n")
        try:
            reply = plain.recv(100)
        except ConnectionResetError:
            reply = b""
        assert b"heard" not in reply
finally:
    server.terminate()
    server.wait()
