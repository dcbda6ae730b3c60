#!/usr/bin/env python3
"""Runs README.md's example as it's written, and checks the figures that it goes on to quote."""
import json
import os
import pathlib
import re
import subprocess

from harness import PORT, TOKEN, serving

README = (pathlib.Path(__file__).resolve().parent.parent / "README.md").read_text()
ENVIRONMENT = {**os.environ, "ADMIN_TOKEN": TOKEN}


def run_example():
    """Returns each reply that has a body."""
    example = "".join(re.findall(r"```sh\n(.*?)```", README, re.DOTALL))
    example = example.replace("127.0.0.1:8080", os.environ["URL"])

    # A refusal stops the example.
    strict = 'curl() { command curl --fail-with-body "$@"; }\n'
    done = subprocess.run(
        ["bash", "-e", "-c", strict + example], env=ENVIRONMENT, capture_output=True, text=True, timeout=120
    )
    assert done.returncode == 0, done.stdout + done.stderr
    return [json.loads(line) for line in done.stdout.splitlines() if line]


with serving(PORT):
    report, _, claim, paid, kept, excluding = run_example()[-6:]

overall, [acme] = report["overall"], report["receivers"]
sentence = (
    "The report shows a shortage of {shortage_liters:,} liters: {loading:,} at loading, {at_sea:,} at sea "
    "and {discharge:,} at discharge. The allowance is {allowance_liters:,}, so {payable_liters:,} are payable."
).format(**overall, **overall["stages"], **acme)
assert sentence in README, sentence

assert kept == report
sentence = (
    "The offer is {offer_liters:,}. Once that's paid, the voyage's report has {now[paid_liters]:,} paid and a "
    "balance of {now[balance_liters]:,}. The claim keeps the report as it was just before, with "
    "{then[paid_liters]:,} paid and a balance of {then[balance_liters]:,}."
).format(**claim, now=paid["receivers"][0], then=kept["receivers"][0])
assert sentence in README, sentence

sentence = (
    "Now {excluded_liters:,} are excluded and {payable_liters:,} are payable, so the balance is {balance_liters:,}."
).format(**excluding["receivers"][0])
assert sentence in README, sentence
