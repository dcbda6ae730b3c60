#!/usr/bin/env python3
"""Runs the largest voyage that the limits allow through the built server."""
import concurrent.futures
import time

from harness import PORT, send, serving, tanks

MAX_BODY, MAX_CALLS, MAX_PARCELS, MAX_LITERS = 256 << 10, 50, 100, 10**9
SHIP_TANKS, TANKS_PER_RECEIVER = 1300, 12  # as many as fit in a body
SHORE_TANKS = 3030  # the same, if the ship has one
RECEIVERS = [f"{n:>100}" for n in range(MAX_PARCELS)]
DOUBTS = ["repeated_readings", "cargo_left_aboard", "bills_differ_from_loaded", "large_difference"]
ACCEPT_ALL = {"accept": DOUBTS, "reason": "x" * 2000}


def enter_voyage():
    send("POST", "/vessels", {"name": "Tern"}, 201)
    entries = [{"celsius": n / 100, "factor": 2} for n in range(9000)]
    send("POST", "/tables", {"name": "Brent", "entries": entries}, 201)
    parcels = [
        {"receiver": name, "bill_of_lading_liters": MAX_LITERS, "allowance_percent": 0.5} for name in RECEIVERS
    ]
    terms = {"vessel_id": 1, "reference": "V1", "started_on": "2027-02-01", "table_id": 1, "parcels": parcels}
    send("POST", "/voyages", terms, 201)

    ship, shore = tanks(SHIP_TANKS, 0, MAX_LITERS - 1), tanks(SHIP_TANKS, MAX_LITERS, 0)
    send("PUT", "/voyages/1/calls/1", {"kind": "loading", "port": "A", "ship": ship, "shore": shore}, 204)

    # Each of the ship's tanks loses a liter on each passage.
    aboard = MAX_LITERS - 1
    deliveries = [{"receiver": name, "shore": tanks(TANKS_PER_RECEIVER, 0, 1000)} for name in RECEIVERS]
    for number in range(2, MAX_CALLS + 1):
        ship = tanks(SHIP_TANKS, aboard - 1, aboard - 20_000_000)
        aboard -= 20_000_000
        survey = {"kind": "discharge", "port": "B", "ship": ship, "deliveries": deliveries}
        send("PUT", f"/voyages/1/calls/{number}", survey, 204)


def check_report():
    started = time.monotonic()
    send("POST", "/voyages/1/close", ACCEPT_ALL, 204)
    report = send("GET", "/voyages/1/report")
    print(f"closed and reported in {time.monotonic() - started:.1f} s")

    assert report["warnings"] == [{"code": code, "reason": ACCEPT_ALL["reason"]} for code in DOUBTS]

    received = 2 * 1000 * TANKS_PER_RECEIVER * (MAX_CALLS - 1)
    stages = report["overall"]["stages"]
    assert stages["loading"] == 2 * SHIP_TANKS
    assert stages["at_sea"] == 2 * SHIP_TANKS * (MAX_CALLS - 1)
    assert sum(stages.values()) == 2 * SHIP_TANKS * MAX_LITERS - MAX_PARCELS * received
    for stage, liters in stages.items():
        assert sum(item["figures"]["stages"][stage] for item in report["receivers"]) == liters
    payable = [item["payable_liters"] for item in report["receivers"]]
    assert payable == [MAX_LITERS - received - 5_000_000] * MAX_PARCELS


def check_claims():
    """The last receiver's claims are settled on the largest report, and then several at once."""
    before = send("GET", "/voyages/1/report")
    payable = before["receivers"][-1]["payable_liters"]
    sent = {"receiver": RECEIVERS[-1], "received_on": "9999-12-31", "claimed_liters": MAX_LITERS}
    for n in range(1, 7):
        assert send("POST", "/voyages/1/claims", {**sent, "reference": f"{n:>100}"}, 201)["id"] == n

    started = time.monotonic()
    assert send("GET", "/claims/1")["offer_liters"] == payable
    send("POST", "/claims/1/settle", {"paid_liters": payable - 5, "reason": "x" * 2000}, 204)
    assert send("GET", "/claims/1/report") == before
    print(f"offered, settled and read the kept report in {time.monotonic() - started:.1f} s")

    started = time.monotonic()
    with concurrent.futures.ThreadPoolExecutor(5) as pool:
        payment = {"paid_liters": 1, "reason": "x"}
        list(pool.map(lambda n: send("POST", f"/claims/{n}/settle", payment, 204), range(2, 7)))
    print(f"settled five at once in {time.monotonic() - started:.1f} s")

    # Each kept report counts the payments before its own.
    kept = [send("GET", f"/claims/{n}/report")["receivers"][-1]["balance_liters"] for n in range(2, 7)]
    assert sorted(kept) == list(range(1, 6))
    assert send("GET", "/voyages/1/report")["receivers"][-1]["balance_liters"] == 0

    send("POST", "/claims/1/void", {"reason": "x" * 2000}, 204)
    assert [item["status"] for item in send("GET", "/claims")["items"]] == ["void"] + ["settled"] * 5


def check_exclusions():
    """Every receiver excludes every stage, so the last has been overpaid."""
    before, voyage = send("GET", "/voyages/1/report"), send("GET", "/voyages/1")
    terms = {name: voyage[name] for name in ["vessel_id", "reference", "started_on", "table_id"]}
    parcels = [{**item, "excluded_stages": ["discharge", "at_sea", "loading"]} for item in voyage["parcels"]]
    send("POST", "/voyages/1/reopen", expected=204)
    send("PUT", "/voyages/1", {**terms, "parcels": parcels}, 204)
    send("POST", "/voyages/1/close", ACCEPT_ALL, 204)
    sent = {"receiver": RECEIVERS[-1], "reference": "X", "received_on": "9999-12-31", "claimed_liters": 1}
    path = f"/claims/{send('POST', '/voyages/1/claims', sent, 201)['id']}"

    started = time.monotonic()
    send("POST", f"{path}/settle", {"paid_liters": 0, "reason": "x"}, 204)
    report = send("GET", f"{path}/report")
    print(f"settled with the most exclusions in {time.monotonic() - started:.1f} s")

    assert [item["parcel"] for item in report["receivers"]] == parcels
    for now, then in zip(report["receivers"], before["receivers"]):
        assert now["figures"] == then["figures"]
        assert (now["excluded_liters"], now["payable_liters"]) == (now["figures"]["shortage_liters"], 0)
    assert report["receivers"][-1]["balance_liters"] == -5


def check_most_loadings():
    """The database works out every loading's readings again as a voyage is closed."""
    parcels = [{"receiver": "Acme", "bill_of_lading_liters": MAX_LITERS, "allowance_percent": 0.5}]
    terms = {"vessel_id": 1, "reference": "V2", "started_on": "2027-03-01", "table_id": 1, "parcels": parcels}
    send("POST", "/voyages", terms, 201)

    ship, shore = tanks(SHIP_TANKS, 0, MAX_LITERS - 1), tanks(SHIP_TANKS, MAX_LITERS, 0)
    for number in range(1, MAX_CALLS):
        send("PUT", f"/voyages/2/calls/{number}", {"kind": "loading", "port": "A", "ship": ship, "shore": shore}, 204)
    deliveries = [{"receiver": "Acme", "shore": tanks(1, 0, 1000)}]
    survey = {"kind": "discharge", "port": "B", "ship": shore, "deliveries": deliveries}
    send("PUT", f"/voyages/2/calls/{MAX_CALLS}", survey, 204)

    calls = ", ".join(map(str, range(1, MAX_CALLS - 1))) + f" and {MAX_CALLS - 1}"
    named = [f"shore tank {n} is listed more than once with the same readings, at calls {calls}" for n in range(20)]
    refusal = send("POST", "/voyages/2/close", expected=422)
    assert refusal["error"] == "; ".join(named) + f"; and {SHIP_TANKS - 20} more tanks"

    # She arrives empty at each load port, and hardly any of her cargo comes ashore.
    sailed, pumped = 2 * SHIP_TANKS * (MAX_LITERS - 1), 2 * SHIP_TANKS * MAX_LITERS
    large = [f"passage at call {number}, {sailed} and 0 liters" for number in range(2, MAX_CALLS)]
    large.append(f"ship_to_shore at call {MAX_CALLS}, {pumped} and 2000 liters")
    refusal = send("POST", "/voyages/2/close", {**ACCEPT_ALL, "accept": DOUBTS[:-1]}, 422)
    assert refusal["error"] == "these figures are more than 3% apart: " + "; ".join(large)

    started = time.monotonic()
    send("POST", "/voyages/2/close", ACCEPT_ALL, 204)
    print(f"closed the most loadings in {time.monotonic() - started:.1f} s")

    latest = send("GET", "/vessels/1/bias")["evidence"][0]
    assert latest["ship_liters"] == 2 * SHIP_TANKS * (MAX_LITERS - 1) * (MAX_CALLS - 1)
    assert latest["shore_liters"] == 2 * SHIP_TANKS * MAX_LITERS * (MAX_CALLS - 1)


def check_most_shore_tanks():
    """Every shore tank differs but the very last, so closing has to remember them all."""
    parcels = [{"receiver": "Acme", "bill_of_lading_liters": 2000, "allowance_percent": 0.5}]
    terms = {"vessel_id": 1, "reference": "V3", "started_on": "2027-04-01", "table_id": 1, "parcels": parcels}
    send("POST", "/voyages", terms, 201)

    loading = {"kind": "loading", "port": "A", "ship": tanks(1, 0, 1000), "shore": tanks(1, 1000, 0)}
    send("PUT", "/voyages/3/calls/1", loading, 204)
    for number in range(2, MAX_CALLS + 1):
        shore = tanks(SHORE_TANKS, 0, number)
        if number == MAX_CALLS:
            shore[-1]["after"]["liters"] = 2
        deliveries = [{"receiver": "Acme", "shore": shore}]
        survey = {"kind": "discharge", "port": "B", "ship": tanks(1, 0, 0), "deliveries": deliveries}
        send("PUT", f"/voyages/3/calls/{number}", survey, 204)

    started = time.monotonic()
    refusal = send("POST", "/voyages/3/close", expected=422)
    print(f"searched the most shore tanks in {time.monotonic() - started:.1f} s")
    assert refusal["error"] == (
        f"shore tank {SHORE_TANKS - 1} is listed more than once with the same readings, at calls 2 and {MAX_CALLS}"
    )

    send("POST", "/voyages/3/close", ACCEPT_ALL, 204)
    warnings = send("GET", "/voyages/3/report")["warnings"]
    assert [item["code"] for item in warnings] == ["repeated_readings", "large_difference"]


def check_history_warnings():
    """With a bias and exclusions, the largest report is worked out twice."""
    parcels = [{"receiver": "Acme", "bill_of_lading_liters": 2000, "allowance_percent": 0.5}]
    terms = {"vessel_id": 1, "started_on": "2027-01-01", "table_id": 1, "parcels": parcels}
    loading = {"kind": "loading", "port": "A", "ship": tanks(1, 0, 990), "shore": tanks(1, 1000, 0)}
    deliveries = [{"receiver": "Acme", "shore": tanks(1, 0, 990)}]
    discharge = {"kind": "discharge", "port": "B", "ship": tanks(1, 990, 0), "deliveries": deliveries}
    for n in range(5):
        path = f"/voyages/{send('POST', '/voyages', {**terms, 'reference': f'E{n}'}, 201)['id']}"
        send("PUT", f"{path}/calls/1", loading, 204)
        send("PUT", f"{path}/calls/2", discharge, 204)
        send("POST", f"{path}/close", expected=204)
    send("POST", "/voyages", {**terms, "reference": "Open"}, 201)

    started = time.monotonic()
    report = send("GET", "/voyages/1/report")
    print(f"reported with a bias and exclusions in {time.monotonic() - started:.1f} s")
    assert report["bias"]["factor"] == 0.99
    assert [item["code"] for item in report["warnings"]] == DOUBTS + ["earlier_voyage_open"]


with serving(PORT):
    enter_voyage()
    check_report()
    check_claims()
    check_exclusions()
    check_most_loadings()
    check_most_shore_tanks()
    check_history_warnings()
    send("POST", "/vessels", {"name": "x" * MAX_BODY}, 413)
