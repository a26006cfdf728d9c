#!/usr/bin/env python3
"""Plays a sensor or a foreman's handheld, and prints the server's reply.

usage: DEVICE_KEY=... device.py HOST:PORT ROLE NAME JSON
"""
import hmac
import json
import os
import socket
import sys
from datetime import datetime, timezone


def sign(key, text):
    return hmac.new(key.encode(), text.encode(), "sha256").hexdigest()


def send(address, key, device, fields, attempts=5):
    """Stamps and signs a request, and repeats it until the reply to it arrives."""
    sent_at = datetime.now(timezone.utc).isoformat(timespec="milliseconds")
    message = f"{device} {json.dumps({'sent_at': sent_at, **fields})}"
    signature = sign(key, message)
    with socket.socket(type=socket.SOCK_DGRAM) as udp:
        udp.settimeout(2)
        for _ in range(attempts):
            udp.sendto(f"{signature} {message}".encode(), address)
            try:
                given, _, reply = udp.recv(65535).partition(b" ")
            except socket.timeout:
                continue
            reply = reply.decode(errors="replace")
            if hmac.compare_digest(given, sign(key, f"{signature} {reply}").encode()):
                return json.loads(reply)
    raise TimeoutError("no reply: check the address, the device's name and its key")


if __name__ == "__main__":
    if len(sys.argv) != 5 or "DEVICE_KEY" not in os.environ:
        sys.exit(__doc__)
    server, role, name, body = sys.argv[1:]
    host, _, port = server.rpartition(":")
    try:
        answer = send((host, int(port)), os.environ["DEVICE_KEY"], f"{role} {name}", json.loads(body))
    except TimeoutError as error:
        sys.exit(str(error))
    print(json.dumps(answer))
