"""The adviser's and the gateway's ends of the protocols in README.md."""
import hashlib
import hmac
import socket


class Adviser:
    def __init__(self, address, token):
        self.address = address
        self.stream = socket.create_connection(address, timeout=120).makefile("rw")
        self.ask(f"LOGIN {token}")

    def ask(self, request):
        """Returns what follows the OK in the reply."""
        print(request, file=self.stream, flush=True)
        status, _, rest = self.stream.readline().strip().partition(" ")
        if status != "OK":
            raise RuntimeError(f"{request.split()[0]} got {status} {rest}")
        return rest

    def report(self, roof):
        return self.lines(f"REPORT {roof}")

    def trim(self, roof, start, end, price, cost):
        return self.lines(f"TRIM {roof} {start} {end} {price} {cost}")

    def lines(self, request):
        count = int(self.ask(request))
        return [self.stream.readline().rstrip("\n") for _ in range(count)]


class Gateway:
    WINDOW = 100  # samples that may be waiting for a reply
    TRIES = 30

    def __init__(self, address, roof, key):
        self.roof, self.key = roof, key.encode()
        self.socket = socket.socket(socket.AF_INET, socket.SOCK_DGRAM)
        self.socket.connect(address)
        self.socket.settimeout(1)

    def datagram(self, start, azimuth, height, outputs):
        text = f"{self.roof} {start} {azimuth:.1f} {height:.1f} {' '.join(map(str, outputs))}"
        signature = hmac.new(self.key, text.encode(), hashlib.sha256).hexdigest()
        return f"{signature} {text}".encode()

    def send(self, samples):
        """Sends each (start, azimuth, height, outputs) until it's acknowledged.

        A reply only names its interval, so send late readings from a new Gateway, whose socket
        can't get a reply that was meant for an earlier datagram.
        """
        for at in range(0, len(samples), self.WINDOW):
            batch = samples[at : at + self.WINDOW]
            self.deliver({sample[0]: self.datagram(*sample) for sample in batch})

    def deliver(self, waiting):
        for _ in range(self.TRIES):
            for datagram in waiting.values():
                self.socket.send(datagram)
            try:
                while waiting:
                    status, start, *reason = self.socket.recv(100).decode().split()
                    if status == "OK":
                        waiting.pop(int(start), None)
                    elif reason != ["down"]:
                        raise RuntimeError(f"the sample for {start} was refused: {reason[0]}")
                return
            except socket.timeout:
                pass
        raise RuntimeError("the server doesn't acknowledge the samples")
