"""A small client for the server. README.md describes the protocol and has an example."""
import socket
import struct
import zlib

MAX_PIECE_SIZE = 1 << 20
CLOSING_ERRORS = {"syntax", "denied", "busy", "down"}


class Refused(Exception):
    """The server answered ERR."""


def run_header(start, end, channels):
    return struct.pack(f"<QQH{len(channels)}H", start, end, len(channels), *channels)


class Client:
    """Makes one request at a time. To have two reads under way, use a Client for each."""

    def __init__(self, host, port, token):
        self.address, self.token = (host, port), token
        self._connect()

    def _connect(self):
        self.socket = socket.create_connection(self.address)
        self.replies = self.socket.makefile("rb")
        self.is_ready = True  # The connection is open, and all of the last reply has been read.
        self.call(f"AUTH {self.token}")

    def call(self, line, body=b""):
        """Sends a request, and returns the words after its OK."""
        self.send(line, body)
        return self._read_words()[1:]

    def send(self, line, body=b""):
        if not self.is_ready:  # What's left of the last reply would be taken for this one's.
            self.replies.close()
            self.socket.close()
            self._connect()
        self.is_ready = False
        self.socket.sendall(line.encode() + b"\n" + body)

    def send_piece(self, name, offset, piece):
        """Returns the offset of the next piece."""
        return int(self.call(f"PIECE {name} {offset} {len(piece)} {zlib.crc32(piece)}", piece)[0])

    def upload(self, name, width, file, piece_size=MAX_PIECE_SIZE):
        """Uploads the whole file, and finishes the recording. After an interruption, call it again
        to resume. A pipe can't be rewound, so pass a new one that starts from the beginning."""
        if not 1 <= piece_size <= MAX_PIECE_SIZE:
            raise ValueError(f"piece_size has to be from 1 to {MAX_PIECE_SIZE}")
        if file.seekable():
            file.seek(0)

        try:
            self.call(f"CREATE {name} {width}")
        except Refused as refusal:
            if refusal.args != ("exists",):
                raise

        saved_width, received, saved_checksum = map(int, self.call(f"STATUS {name}")[:3])
        offset = checksum = 0
        while piece := file.read(min(MAX_PIECE_SIZE, received - offset)):
            offset, checksum = offset + len(piece), zlib.crc32(piece, checksum)
        if (width, offset, checksum) != (saved_width, received, saved_checksum):
            raise ValueError(f"the server has a different recording named {name}")

        while piece := file.read(piece_size):
            offset, checksum = self.send_piece(name, offset, piece), zlib.crc32(piece, checksum)
        if offset == 0:  # It may be a pipe that an earlier try used up, and FINISH can't be undone.
            raise ValueError("the file is empty")
        self.call(f"FINISH {name} {offset} {checksum}")

    def delete(self, name, archived):
        """Deletes the recording, if the file has just the bytes that the server has received."""
        if archived.seekable():
            archived.seek(0)

        size = checksum = 0
        while piece := archived.read(MAX_PIECE_SIZE):
            size, checksum = size + len(piece), zlib.crc32(piece, checksum)
        self.call(f"DELETE {name} {size} {checksum}")

    def rename(self, old_name, new_name):
        """Gives a finished recording a name that no recording has."""
        self.call(f"RENAME {old_name} {new_name}")

    def read(self, name, channel, start, end):
        """Yields (start, end, samples) for each complete part. A gap's samples are None. If the
        recording is deleted before the last part is sent, it raises Refused("missing")."""
        self.send(f"READ {name} {channel} {start} {end}")
        replies = self.replies
        while (words := self._read_words())[0] != "OK":
            samples = None
            if words[0] == "DATA":
                samples = self.replies.read(int(words[3]))
                if zlib.crc32(samples) != int(words[4]):
                    raise ConnectionError("the samples were damaged or cut short")
            yield int(words[1]), int(words[2]), samples
            if replies.closed:
                raise RuntimeError("a later request on the same Client ended this read")

    def _read_words(self):
        line = self.replies.readline()
        if not line.endswith(b"\n"):
            raise ConnectionError("the server closed the connection")
        words = line.decode().split()
        self.is_ready = words[0] == "OK" or (words[0] == "ERR" and words[1] not in CLOSING_ERRORS)
        if words[0] == "ERR":
            raise Refused(words[1])
        return words
