"""Starts the built server for the scripts, and talks to it. The test runner sets PROGRAM and PORT."""
import contextlib
import os
import socket
import subprocess

PORT = int(os.environ["PORT"])
MB = 1024  # Memory is in KB here.


@contextlib.contextmanager
def launched(mesh, **options):
    """Gives the server's process, and kills it afterward. The options are Popen's."""
    command = [os.environ["PROGRAM"], "--listen", f"127.0.0.1:{PORT}", "--mesh", mesh]
    server = subprocess.Popen(command, stdout=subprocess.PIPE, **options)
    try:
        yield server
    finally:
        server.kill()
        server.wait()


@contextlib.contextmanager
def serving(mesh, **options):
    """Gives the server's process once it's listening."""
    with launched(mesh, **options) as server:
        assert server.stdout.readline().startswith(b"listening"), "the server didn't start"
        yield server


@contextlib.contextmanager
def server_with(mesh, kilobytes):
    """Gives whether the server listens with this much memory. If not, it has to have said why."""
    environment = {**os.environ, "STET_MEMORY": f"{kilobytes}K"}
    with open("log", "wb") as log, launched(mesh, stderr=log, env=environment) as server:
        try:
            line = server.stdout.readline()
            if not line.startswith(b"listening"):
                assert line == b"" and server.wait(60) == 1, f"{line}, {server.poll()}"
                with open("log") as logged:
                    assert "too little memory" in logged.read(), "no reason was given"
            yield line != b""
        except Exception:
            print(f"this failed with STET_MEMORY={kilobytes}K")
            raise


class Connection:
    def __init__(self, timeout=120, from_address=None):
        source = (from_address, 0) if from_address else None
        self.socket = socket.create_connection(("127.0.0.1", PORT), timeout, source)
        self.lines = self.socket.makefile("rb")

    def send(self, request):
        self.socket.sendall(request.encode() + b"\n")

    def read_line(self):
        return self.lines.readline().decode()

    def ask(self, request):
        """Returns the first line of the reply."""
        self.send(request)
        return self.read_line()

    def close(self):
        self.lines.close()
        self.socket.close()


def ask_once(request, timeout=120, skip=0):
    """Returns the first line of the reply after `skip` others, on a connection of its own."""
    with contextlib.closing(Connection(timeout)) as connection:
        connection.send(request)
        try:
            return [connection.read_line() for _ in range(skip + 1)][-1]
        except ConnectionResetError:
            return "the connection was reset"
