#!/usr/bin/env python3
"""Sends many payments at once to two copies of the built server, which share a database."""
import concurrent.futures
import json
import time

from harness import PORT, request, send, serving, tanks

PORTS = [PORT, PORT + 1]
VOYAGES, CLAIMS_EACH = 3, 20


def add_claims(reference, excluded):
    """Closes a voyage with 15,000 liters payable. Returns her path, and her claims for 1,000 each."""
    parcels = [{"receiver": "Acme", "bill_of_lading_liters": 10**6, "allowance_percent": 0.5, "excluded_stages": excluded}]
    terms = {"vessel_id": 1, "reference": reference, "started_on": "2027-02-01", "table_id": 1, "parcels": parcels}
    path = f"/voyages/{send('POST', '/voyages', terms, 201)['id']}"
    loading = {"kind": "loading", "port": "A", "ship": tanks(1, 0, 10**6), "shore": tanks(1, 10**6, 0)}
    send("PUT", f"{path}/calls/1", loading, 204)
    deliveries = [{"receiver": "Acme", "shore": tanks(1, 0, 980_000)}]
    discharge = {"kind": "discharge", "port": "B", "ship": tanks(1, 10**6, 0), "deliveries": deliveries}
    send("PUT", f"{path}/calls/2", discharge, 204)
    send("POST", f"{path}/close", expected=204)

    sent = {"receiver": "Acme", "received_on": "2027-03-01", "claimed_liters": 1000}
    return path, [send("POST", f"{path}/claims", {**sent, "reference": f"C{n}"}, 201)["id"] for n in range(CLAIMS_EACH)]


def pay(claim):
    status, text = request("POST", f"/claims/{claim}/settle", {"paid_liters": 1000}, PORTS[claim % 2])
    return "paid" if status == 204 else json.loads(text)["code"]


def check_payments(prefix, excluded):
    voyages = dict(add_claims(f"{prefix}{n}", excluded) for n in range(VOYAGES))

    started = time.monotonic()
    everyone = [claim for claims in voyages.values() for claim in claims]
    with concurrent.futures.ThreadPoolExecutor(len(everyone)) as pool:
        outcomes = dict(zip(everyone, pool.map(pay, everyone)))
    print(f"answered {len(everyone)} payments in {time.monotonic() - started:.1f} s")

    for path, claims in voyages.items():
        assert sorted(outcomes[claim] for claim in claims) == ["above_offer"] * 5 + ["paid"] * 15, outcomes
        assert send("GET", f"{path}/report")["receivers"][0]["paid_liters"] == 15_000

        # Each kept report counts the payments before its own.
        kept = [send("GET", f"/claims/{claim}/report") for claim in claims if outcomes[claim] == "paid"]
        assert sorted(report["receivers"][0]["paid_liters"] for report in kept) == list(range(0, 15_000, 1000))


with serving(*PORTS):
    send("POST", "/vessels", {"name": "Tern"}, 201)
    send("POST", "/tables", {"name": "Brent", "entries": [{"celsius": 15, "factor": 1}]}, 201)
    check_payments("V", excluded=[])
    check_payments("X", excluded=["loading"])  # These also take turns with the vessel's other voyages.
