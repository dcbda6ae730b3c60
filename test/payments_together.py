#!/usr/bin/env python3
"""Sends many payments at once to two copies of the built server, which share a database."""
import concurrent.futures
import json
import os
import subprocess
import time
import urllib.error
import urllib.request

TOKEN = "the-admin-token-of-this-script"
PORTS = [int(os.environ["PORT"]), int(os.environ["PORT"]) + 1]
VOYAGES, CLAIMS_EACH = 3, 20


def send(method, path, body=None, port=PORTS[0]):
    data = None if body is None else json.dumps(body).encode()
    headers = {"authorization": f"Bearer {TOKEN}", "content-type": "application/json"}
    request = urllib.request.Request(f"http://127.0.0.1:{port}{path}", data, headers, method=method)
    try:
        reply = urllib.request.urlopen(request, timeout=60)
    except urllib.error.HTTPError as refusal:
        reply = refusal
    return reply.status, json.loads(reply.read() or "{}")


def must(method, path, body=None):
    status, reply = send(method, path, body)
    assert status < 300, (method, path, status, reply)
    return reply


def wait_until_up(port):
    for _ in range(600):
        try:
            return send("GET", "/vessels", port=port)
        except OSError:
            time.sleep(0.1)
    raise TimeoutError("the server didn't start")


def tank(before, after):
    return [{"name": "1", "before": {"liters": before, "celsius": 15}, "after": {"liters": after, "celsius": 15}}]


def add_claims(reference, excluded):
    """Closes a voyage with 15,000 liters payable. Returns her path, and her claims for 1,000 each."""
    parcels = [{"receiver": "Acme", "bill_of_lading_liters": 10**6, "allowance_percent": 0.5, "excluded_stages": excluded}]
    terms = {"vessel_id": 1, "reference": reference, "started_on": "2027-02-01", "table_id": 1, "parcels": parcels}
    path = f"/voyages/{must('POST', '/voyages', terms)['id']}"
    must("PUT", f"{path}/calls/1", {"kind": "loading", "port": "A", "ship": tank(0, 10**6), "shore": tank(10**6, 0)})
    deliveries = [{"receiver": "Acme", "shore": tank(0, 980_000)}]
    must("PUT", f"{path}/calls/2", {"kind": "discharge", "port": "B", "ship": tank(10**6, 0), "deliveries": deliveries})
    must("POST", f"{path}/close")

    sent = {"receiver": "Acme", "received_on": "2027-03-01", "claimed_liters": 1000}
    return path, [must("POST", f"{path}/claims", {**sent, "reference": f"C{n}"})["id"] for n in range(CLAIMS_EACH)]


def pay(claim):
    status, reply = send("POST", f"/claims/{claim}/settle", {"paid_liters": 1000}, PORTS[claim % 2])
    return "paid" if status == 204 else reply["code"]


def check_payments(prefix, excluded):
    voyages = dict(add_claims(f"{prefix}{n}", excluded) for n in range(VOYAGES))

    started = time.monotonic()
    everyone = [claim for claims in voyages.values() for claim in claims]
    with concurrent.futures.ThreadPoolExecutor(len(everyone)) as pool:
        outcomes = dict(zip(everyone, pool.map(pay, everyone)))
    print(f"answered {len(everyone)} payments in {time.monotonic() - started:.1f} s")

    for path, claims in voyages.items():
        assert sorted(outcomes[claim] for claim in claims) == ["above_offer"] * 5 + ["paid"] * 15, outcomes
        assert must("GET", f"{path}/report")["receivers"][0]["paid_liters"] == 15_000

        # Each kept report counts the payments before its own.
        kept = [must("GET", f"/claims/{claim}/report") for claim in claims if outcomes[claim] == "paid"]
        assert sorted(report["receivers"][0]["paid_liters"] for report in kept) == list(range(0, 15_000, 1000))


servers = [
    subprocess.Popen([os.environ["PROGRAM"]], env={**os.environ, "ADMIN_TOKEN": TOKEN, "PORT": str(port)})
    for port in PORTS
]
try:
    for port in PORTS:
        wait_until_up(port)
    must("POST", "/vessels", {"name": "Tern"})
    must("POST", "/tables", {"name": "Brent", "entries": [{"celsius": 15, "factor": 1}]})
    check_payments("V", excluded=[])
    check_payments("X", excluded=["loading"])  # These also take turns with the vessel's other voyages.
finally:
    for server in servers:
        server.terminate()
        server.wait()
