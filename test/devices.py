"""Real devices and relays, for scripts that test what only a real socket shows."""
import contextlib
import os
import shutil
import socket
import ssl
import subprocess
import sys
import time
import traceback
from concurrent.futures import ThreadPoolExecutor

TAPS = b"taps 0 220 900 1250 2100 2290 2800 3090 3850 4270 4450 5080\n"


def sends(chunks):
    return b"".join(b"send %d\n%s" % (len(chunk), chunk) for chunk in chunks)


def document(count, size=65536):
    return [os.urandom(size) for _ in range(count)]


class Device:
    def __init__(self, relay, buffer_size=None):
        self.socket = socket.socket()
        if buffer_size:
            self.socket.setsockopt(socket.SOL_SOCKET, socket.SO_RCVBUF, buffer_size)
        self.socket.settimeout(120)
        self.socket.connect(("127.0.0.1", relay.port))
        if relay.has_tls:
            context = ssl.create_default_context(cafile="cert.pem")
            self.socket = context.wrap_socket(self.socket, server_hostname="127.0.0.1")
        self.input = self.socket.makefile("rb")
        self.lines_read = []

    def send(self, data):
        self.socket.sendall(data)

    def line(self):
        self.lines_read.append(self.input.readline().decode().removesuffix("\n"))
        return self.lines_read[-1]

    def close_sending_side(self):
        """Like `close`, this sends no close_notify."""
        socket.socket.shutdown(self.socket, socket.SHUT_WR)

    def close(self):
        self.input.close()
        self.socket.close()

    def expect(self, chunks, lines, bytes_per_second=None, after_chunk=lambda count: None):
        """Reads to the end or to `away`, and checks that it got just these chunks and lines."""
        received, others = bytearray(), []
        while "away" not in others and (line := self.line()):
            if not line.startswith("data "):
                others.append(line)
                continue
            size = int(line.removeprefix("data "))
            for start in range(0, size, 4096):
                piece = self.input.read(min(4096, size - start))
                received += piece
                if bytes_per_second:
                    time.sleep(len(piece) / bytes_per_second)
            after_chunk(len(received))

        expected = b"".join(chunks)
        assert (len(received), others) == (len(expected), lines), (len(received), others)
        assert received == expected


class Relay(contextlib.AbstractContextManager):
    def __init__(self, has_tls):
        self.has_tls = has_tls
        command = [os.environ["PROGRAM"], "--listen", "127.0.0.1:0"]
        if has_tls:
            command += ["--cert", "cert.pem", "--key", "key.pem"]
        self.process = subprocess.Popen(command, stdout=subprocess.PIPE, stderr=subprocess.DEVNULL)
        self.port = int(self.process.stdout.readline().removeprefix(b"listening on 127.0.0.1:"))

    def __exit__(self, *_):
        self.stop()

    def stop(self):
        self.process.terminate()
        assert self.process.wait() == 0

    def match(self, bobs_buffer_size=65536):
        """Returns Ann, Bob and their word. A small buffer keeps a document from all fitting."""
        ann, bob = Device(self), Device(self, bobs_buffer_size)
        for device in ann, bob:
            device.send(TAPS)
        for device in ann, bob:
            assert device.line() == "heard"
            while (verdict := device.line()) == "alone":
                pass
        return ann, bob, verdict.removeprefix("word ").encode()

    def open_pipe(self, is_kept=False, bobs_buffer_size=65536):
        ann, bob, word = self.match(bobs_buffer_size)
        for device in ann, bob:
            device.send(b"confirm %s%s\n" % (word, b" keep" if is_kept else b""))
        for device in ann, bob:
            assert device.line() == "confirmed" and device.line().startswith("open")
        return ann, bob


def run(cases, tls_choices=(False, True)):
    """Runs each (function, arguments…) on a fresh relay for each choice, all side by side."""
    if not shutil.which("openssl"):
        with open(os.environ["SKIP_FILE"], "w") as skip:
            skip.write("openssl is needed to make a certificate")
        return

    subprocess.run(
        "openssl req -x509 -newkey ec -pkeyopt ec_paramgen_curve:P-256 -nodes -days 1"
        " -subj /CN=relay -addext subjectAltName=IP:127.0.0.1 -out cert.pem -keyout key.pem".split(),
        check=True,
        capture_output=True,
    )

    def passes(has_tls, case, *arguments):
        try:
            with Relay(has_tls) as relay:
                case(relay, *arguments)
            return True
        except Exception:
            print(f"{case.__name__}{arguments}, TLS {has_tls}: {traceback.format_exc()}", flush=True)
            return False

    with ThreadPoolExecutor(32) as pool:
        results = [pool.submit(passes, tls, *case) for case in cases for tls in tls_choices]
    if failures := sum(not result.result() for result in results):
        sys.exit(f"{failures} of {len(results)} runs failed")
