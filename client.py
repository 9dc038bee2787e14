"""A small CoAP client, for trying the server and for the scripts in test/.

    python3 client.py HOST:PORT PATH [JSON]

It sends a GET, or with JSON a POST, or a FETCH if PATH is plan. It prints the response's code and
body.
"""
import random
import socket
import sys

GET, POST, FETCH = 1, 2, 5
ETAG, URI_PATH, CONTENT_FORMAT, BLOCK2 = 4, 11, 12, 23


def read_response(datagram):
    """Returns the code, the options and the payload. The server's options are all small."""
    at, number, options = 4 + (datagram[0] & 15), 0, {}
    while at < len(datagram) and datagram[at] != 0xFF:
        delta, size = datagram[at] >> 4, datagram[at] & 15
        at += 1
        if delta == 13:
            delta += datagram[at]
            at += 1
        number += delta
        options[number] = int.from_bytes(datagram[at:at + size], "big")
        at += size
    return f"{datagram[1] >> 5}.{datagram[1] & 31:02}", options, datagram[at + 1:]


class Client:
    def __init__(self, host, port):
        family, kind, _, _, address = socket.getaddrinfo(host, port, type=socket.SOCK_DGRAM)[0]
        self.socket = socket.socket(family, kind)
        self.socket.connect(address)
        self.id = random.getrandbits(16)

    def datagram(self, path, body=None, block=0):
        """Builds a confirmable request. Each part of the path has to be under 13 bytes."""
        self.id = (self.id + 1) & 0xFFFF
        options = [(URI_PATH, part.encode()) for part in path.strip("/").split("/")]
        if body:
            options.append((CONTENT_FORMAT, bytes([50])))
        if block:
            options.append((BLOCK2, (block << 4 | 6).to_bytes(3, "big")))

        method = GET if body is None else FETCH if path.strip("/") == "plan" else POST
        out = bytes([0x44, method]) + self.id.to_bytes(2, "big")
        out += random.randbytes(4)
        previous = 0
        for number, value in options:
            out += bytes([(number - previous) << 4 | len(value)]) + value
            previous = number
        return out + b"\xff" + body.encode() if body else out

    def exchange(self, datagram):
        """Sends a request until it's answered, and returns the response."""
        for attempt in range(5):
            self.socket.send(datagram)
            self.socket.settimeout(2 << attempt)
            try:
                while True:
                    reply = self.socket.recv(2048)
                    if reply[2:8] == datagram[2:8]:
                        return read_response(reply)
            except socket.timeout:
                pass
        raise TimeoutError("the server didn't answer")

    def request(self, path, body=None):
        """Returns the response's code, and its whole body."""
        code, first, whole = self.exchange(self.datagram(path, body))
        options = first
        while options.get(BLOCK2, 0) & 8:
            next_block = self.datagram(path, None if body is None else "", len(whole) // 1024)
            _, options, payload = self.exchange(next_block)
            if options.get(ETAG) != first[ETAG]:
                raise RuntimeError("the body changed between two blocks")
            whole += payload
        return code, whole.decode()


if __name__ == "__main__":
    if len(sys.argv) not in (3, 4):
        sys.exit(__doc__)
    host, _, port = sys.argv[1].rpartition(":")
    print(*Client(host.strip("[]"), int(port)).request(*sys.argv[2:]))
