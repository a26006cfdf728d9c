#!/usr/bin/env python3
"""Plays a sensor, a foreman's handheld or an officer's, and prints the server's reply.

usage: DEVICE_KEY=... device.py [--wait] HOST:PORT ROLE NAME JSON

With --wait, a crew that's given work keeps listening and checking in. It exits when its period
ends, or when it has printed a recall or the refusal of a check-in. Both mean: stop, and report
again.
"""
import hmac
import json
import os
import socket
import sys
import time
from datetime import datetime, timezone

CHECK_IN_SECONDS = 30


def sign(key, text):
    return hmac.new(key.encode(), text.encode(), "sha256").hexdigest()


def stamp(key, device, fields):
    """Returns a request's signature and its datagram."""
    sent_at = datetime.now(timezone.utc).isoformat(timespec="milliseconds")
    message = f"{device} {json.dumps({'sent_at': sent_at, **fields})}"
    signature = sign(key, message)
    return signature, f"{signature} {message}".encode()


def answered(udp, key, signatures, seconds):
    """Yields (the request's signature, the reply) for each of those that's answered in this time."""
    deadline = time.monotonic() + seconds
    while (left := deadline - time.monotonic()) > 0:
        udp.settimeout(left)
        try:
            given, _, reply = udp.recv(65535).partition(b" ")
        except socket.timeout:
            return
        reply = reply.decode(errors="replace")
        for signature in signatures:
            if hmac.compare_digest(given, sign(key, f"{signature} {reply}").encode()):
                yield signature, json.loads(reply)


def replies(udp, key, signatures, seconds):
    return (reply for _, reply in answered(udp, key, signatures, seconds))


def ask(udp, address, key, device, fields, attempts=5):
    """Repeats a request until the reply to it arrives. Returns its signature and that reply."""
    signature, datagram = stamp(key, device, fields)
    for _ in range(attempts):
        udp.sendto(datagram, address)
        for reply in replies(udp, key, [signature], 2):
            return signature, reply
    raise TimeoutError("no reply: check the address, the device's name and its key")


def send(address, key, device, fields):
    with socket.socket(type=socket.SOCK_DGRAM) as udp:
        return ask(udp, address, key, device, fields)[1]


def wait_for_stop(udp, address, key, device, report_signature, seconds):
    """Returns a recall or the refusal of a check-in, or None if the time passes without either."""
    deadline = time.monotonic() + seconds
    signatures = [report_signature]
    while (left := deadline - time.monotonic()) > 0:
        for request, reply in answered(udp, key, signatures, min(left, CHECK_IN_SECONDS)):
            # A late copy of the report may be refused too, but its advice stands.
            is_check_in = request != report_signature
            if reply["status"] == "recall" or (reply["status"] == "refused" and is_check_in):
                return reply
        if left > CHECK_IN_SECONDS:
            signature, datagram = stamp(key, device, {"check_in": True})
            signatures.append(signature)  # A failing disk can hold up its refusal past the next.
            udp.sendto(datagram, address)
    return None


def main(key, server, role, name, body, should_wait):
    host, _, port = server.rpartition(":")
    address, device = (host, int(port)), f"{role} {name}"
    with socket.socket(type=socket.SOCK_DGRAM) as udp:
        began = time.monotonic()
        signature, answer = ask(udp, address, key, device, json.loads(body))
        print(json.dumps(answer), flush=True)
        if should_wait and answer["status"] == "advice":
            left = began + 60 * answer["work_minutes"] - time.monotonic()
            if stop := wait_for_stop(udp, address, key, device, signature, left):
                print(json.dumps(stop))


if __name__ == "__main__":
    arguments = [it for it in sys.argv[1:] if it != "--wait"]
    if len(arguments) != 4 or "DEVICE_KEY" not in os.environ:
        sys.exit(__doc__)
    try:
        main(os.environ["DEVICE_KEY"], *arguments, should_wait="--wait" in sys.argv)
    except TimeoutError as error:
        sys.exit(str(error))
