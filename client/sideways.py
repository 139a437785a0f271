"""A small client for the server. README.md describes the protocol and has an example."""
import contextlib
import io
import math
import socket
import struct
import threading
import time
import zlib

MAX_PIECE_SIZE = 1 << 20
MAX_HOLD_SECONDS = 1  # How long bytes wait for more to fill their piece.
MAX_IDLE_SECONDS = 2  # How long the connection is left idle while a source keeps us waiting.
CLOSING_ERRORS = {"syntax", "denied", "busy", "down"}


class Refused(Exception):
    """The server answered ERR."""


def run_header(start, end, channels):
    return struct.pack(f"<QQH{len(channels)}H", start, end, len(channels), *channels)


class Client:
    """Makes one request at a time. To have two reads under way, use a Client for each."""

    def __init__(self, host, port, token):
        self.address, self.token = (host, port), token
        self._connect()

    def _connect(self):
        self.socket = socket.create_connection(self.address)
        self.replies = self.socket.makefile("rb")
        self.is_ready = True  # The connection is open, and all of the last reply has been read.
        self.call(f"AUTH {self.token}")

    def call(self, line, body=b""):
        """Sends a request, and returns the words after its OK."""
        self.send(line, body)
        return self._read_words()[1:]

    def send(self, line, body=b""):
        if not self.is_ready:  # What's left of the last reply would be taken for this one's.
            self.replies.close()
            self.socket.close()
            self._connect()
        self.is_ready, self.last_sent = False, time.monotonic()
        self.socket.sendall(line.encode() + b"\n" + body)

    def _keep_alive(self):
        """The server closes an idle connection. If it has already, the next request reconnects."""
        if time.monotonic() - self.last_sent >= MAX_IDLE_SECONDS:
            with contextlib.suppress(OSError, Refused):
                self.call(f"AUTH {self.token}")

    def send_piece(self, name, offset, piece):
        """Returns the offset of the next piece."""
        return int(self.call(f"PIECE {name} {offset} {len(piece)} {zlib.crc32(piece)}", piece)[0])

    def upload(self, name, width, file, piece_size=MAX_PIECE_SIZE):
        """Uploads the whole file, and finishes the recording. After an interruption, call it again
        to resume. A pipe can't be rewound, so pass a new one that starts from the beginning. The
        file may be as slow as it likes, and what it has given is sent within two seconds."""
        if not 1 <= piece_size <= MAX_PIECE_SIZE:
            raise ValueError(f"piece_size has to be from 1 to {MAX_PIECE_SIZE}")

        try:
            self.call(f"CREATE {name} {width}")
        except Refused as refusal:
            if refusal.args != ("exists",):
                raise

        saved_width, received, saved_checksum = map(int, self.call(f"STATUS {name}")[:3])
        offset, checksum = self._measure(file, received)
        if (width, offset, checksum) != (saved_width, received, saved_checksum):
            raise ValueError(f"the server has a different recording named {name}")

        offset, checksum = self._send_rest(name, file, piece_size, offset, checksum)
        if offset == 0:  # It may be a pipe that an earlier try used up, and FINISH can't be undone.
            raise ValueError("the file is empty")
        self.call(f"FINISH {name} {offset} {checksum}")

    def delete(self, name, archived):
        """Deletes the recording, if the file has just the bytes that the server has received."""
        size, checksum = self._measure(archived)
        self.call(f"DELETE {name} {size} {checksum}")

    def rename(self, old_name, new_name):
        """Gives a finished recording a name that no recording has."""
        self.call(f"RENAME {old_name} {new_name}")

    def read(self, name, channel, start, end):
        """Yields (start, end, samples) for each complete part. A gap's samples are None. If the
        recording is deleted before the last part is sent, it raises Refused("missing")."""
        self.send(f"READ {name} {channel} {start} {end}")
        replies = self.replies
        while (words := self._read_words())[0] != "OK":
            samples = None
            if words[0] == "DATA":
                samples = self.replies.read(int(words[3]))
                if zlib.crc32(samples) != int(words[4]):
                    raise ConnectionError("the samples were damaged or cut short")
            yield int(words[1]), int(words[2]), samples
            if replies.closed:
                raise RuntimeError("a later request on the same Client ended this read")

    def _measure(self, file, most=math.inf):
        """Reads up to that many bytes from the beginning, and returns their size and checksum."""
        size = checksum = 0
        with _every_so_often(self._keep_alive):
            if file.seekable():
                file.seek(0)
            while size < most and (piece := file.read(min(MAX_PIECE_SIZE, most - size))):
                size, checksum = size + len(piece), zlib.crc32(piece, checksum)
        return size, checksum

    def _send_rest(self, name, file, piece_size, offset, checksum):
        """Returns the size and the checksum of the whole file."""
        held = bytearray()

        def send_held():
            nonlocal offset, checksum
            self._keep_alive()
            if piece := bytes(held):
                held.clear()
                offset, checksum = self.send_piece(name, offset, piece), zlib.crc32(piece, checksum)

        with _every_so_often(send_held) as between_calls:
            while data := _read_some(file, piece_size - len(held)):
                with between_calls():
                    held.extend(data)
                    if len(held) == piece_size:
                        send_held()
        return offset, checksum

    def _read_words(self):
        line = self.replies.readline()
        if not line.endswith(b"\n"):
            raise ConnectionError("the server closed the connection")
        words = line.decode().split()
        self.is_ready = words[0] == "OK" or (words[0] == "ERR" and words[1] not in CLOSING_ERRORS)
        if words[0] == "ERR":
            raise Refused(words[1])
        return words


def _read_some(file, most):
    """A buffered pipe's `read` would wait for all of them."""
    if not file.seekable():
        with contextlib.suppress(AttributeError, io.UnsupportedOperation):
            return file.read1(most)
    return file.read(most)


@contextlib.contextmanager
def _every_so_often(action):
    """Calls `action` from another thread while the block waits for a source, and once more at its
    end. Only the block touches the source, since a read that's waiting can't be called off."""
    lock, has_ended, failures = threading.Lock(), threading.Event(), []

    @contextlib.contextmanager
    def between_calls():
        """Keeps the two threads apart. After either fails here, every later try fails too."""
        with lock:
            if failures:
                raise failures[0]
            try:
                yield
            except BaseException as failure:
                failures.append(failure)
                raise

    def repeat():
        with contextlib.suppress(BaseException):  # It's raised again in the block's own thread.
            while not has_ended.wait(MAX_HOLD_SECONDS):
                with between_calls():
                    action()

    thread = threading.Thread(target=repeat, daemon=True)
    thread.start()
    try:
        yield between_calls
    finally:
        has_ended.set()
        thread.join()
        with between_calls():
            action()
