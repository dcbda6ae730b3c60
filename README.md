# Where the Cargo Went Missing

An HTTP service on Postgres that compares shore and ship measurements of liquid cargo, corrects for each tanker's habitual bias, and places a shortage at loading, at sea or at discharge. It gives claims staff a figure for each receiver, with the differences that support it, and records what each has claimed and been paid.

## Running it
Build it with `stet build`. It needs Postgres 14 or later, and creates its own tables.

    export ADMIN_TOKEN=$(openssl rand -hex 16)
    kit/bin/with-database tmp/main

That serves http://127.0.0.1:8080 (or `HOST` and `PORT`) on a development database. To use your own, set `DATABASE_URL`. Then, with the same `ADMIN_TOKEN`:

```sh
api() { curl -s -X "$1" "127.0.0.1:8080$2" -H "Authorization: Bearer $ADMIN_TOKEN" ${3:+--json "$3"}; }

api POST /vessels '{"name": "Tern"}'
api POST /tables '{"name": "Brent", "entries": [
  {"celsius": 5, "factor": 1.01}, {"celsius": 45, "factor": 0.97}]}'
api POST /voyages '{"vessel_id": 1, "reference": "V1", "started_on": "2027-01-02", "table_id": 1,
  "parcels": [{"receiver": "Acme", "bill_of_lading_liters": 980000, "allowance_percent": 0.5}]}'

api PUT /voyages/1/calls/1 '{"kind": "loading", "port": "Sullom Voe",
  "shore": [{"name": "T7", "before": {"liters": 1500000, "celsius": 35}, "after": {"liters": 500000, "celsius": 35}}],
  "ship": [{"name": "1C", "before": {"liters": 0, "celsius": 15}, "after": {"liters": 989000, "celsius": 25}}]}'
api PUT /voyages/1/calls/2 '{"kind": "discharge", "port": "Rotterdam",
  "ship": [{"name": "1C", "before": {"liters": 978500, "free_water_liters": 1500, "celsius": 15},
    "after": {"liters": 2000, "residue_liters": 2000, "celsius": 15}}],
  "deliveries": [{"receiver": "Acme", "shore": [{"name": "A1", "before": {"liters": 0, "celsius": 15},
    "after": {"liters": 975000, "celsius": 15, "water_percent": 0.1}}]}]}'

api POST /voyages/1/close
api GET /voyages/1/report
```

The report shows a shortage of 5,975 liters: 890 at loading, 2,110 at sea and 2,975 at discharge. The allowance is 4,900, so 1,075 are payable. Now Acme claims the whole shortage, and the desk settles:

```sh
api POST /voyages/1/claims '{"receiver": "Acme", "reference": "C1", "received_on": "2027-01-08",
  "claimed_liters": 5975}'
api GET /claims/1
api POST /claims/1/settle '{"paid_liters": 1075}'
api GET /voyages/1/report
api GET /claims/1/report
```

The offer is 1,075. Once that's paid, the voyage's report has 1,075 paid and a balance of 0. The claim keeps the report as it was just before, with 0 paid and a balance of 1,075.

Say that Acme's contract turns out to exclude what's lost at loading:

```sh
api POST /voyages/1/reopen
api PUT /voyages/1 '{"vessel_id": 1, "reference": "V1", "started_on": "2027-01-02", "table_id": 1,
  "parcels": [{"receiver": "Acme", "bill_of_lading_liters": 980000, "allowance_percent": 0.5,
    "excluded_stages": ["loading"]}]}'
api POST /voyages/1/close
api GET /voyages/1/report
```

The shortage and its stages are the same. Now 890 are excluded and 185 are payable, so the balance is -890.

## Routes
The roles are `surveyor`, `claims` and `admin`, and each may do all that the ones before it may.

| Route | Role | What it does |
|-|-|-|
| `POST /accounts` | admin | Adds an account, with a `name` and a `role` |
| `POST /accounts/:id/token` | admin | Returns a new bearer token, and ends the last. Account 1 gets 409, since its only token is `ADMIN_TOKEN` |
| `POST /vessels`, `/tables`, `/voyages` | claims | Adds one, and returns its `id` |
| `GET /vessels`, `/tables`, `/voyages` | surveyor | Lists them, by `limit` and `after`. Voyages also take `vessel_id` |
| `GET /tables/:id`, `/voyages/:id` | surveyor | Shows one |
| `PUT /voyages/:id` | claims | Replaces an open voyage's terms. They have to keep each receiver who has a claim that isn't void |
| `PUT`, `GET`, `DELETE /voyages/:id/calls/:number` | surveyor | One port call's survey. Calls are numbered from 1, in sailing order |
| `GET /voyages/:id/calls` | surveyor | Lists the calls, with who entered each and when |
| `POST /voyages/:id/close`, `/reopen` | claims | Freezes a complete voyage, or allows corrections again. Closing may `accept` doubts, with a `reason` |
| `PUT`, `DELETE /voyages/:id/unreliable` | claims | Marks a voyage with a `reason`, or removes the mark |
| `GET /voyages/:id/report` | claims | A closed voyage's `warnings`, and her figures, overall and for each receiver |
| `GET /vessels/:id/bias` | claims | The vessel's bias now, and the voyages behind it |
| `POST /voyages/:id/claims` | claims | Enters a claim, with its `receiver`, `reference`, `received_on` and `claimed_liters` |
| `GET /claims` | claims | Lists them without their offers, by `limit` and `after`. It also takes `status` and `voyage_id` |
| `GET /claims/:id` | claims | Shows one, with its `status`, `settlement`, `void_because` and `offer_liters` |
| `POST /claims/:id/settle` | claims | Records `paid_liters`, with an optional `reason` |
| `GET /claims/:id/report` | claims | The report that it was settled on, or 409 `not_settled` |
| `POST /claims/:id/void` | claims | Voids an open or a settled claim, with a `reason` |
| `GET /healthz` | anyone | Says whether it's taking requests. It doesn't ask the database |

## How the figures are made
**One basis.** Each reading becomes net standard liters: `(liters − free water − residue) × factor × (1 − water percent) + residue`, to the nearest liter. The factor is interpolated from the voyage's table.

**Bias.** Take the vessel's latest 20 voyages that are earlier, closed and not marked unreliable, and for each the ratio of what the ship loaded to what the shore did. Drop those that are over 2% from 1, and then those that are over 0.3% from the ratio of the rest's totals. If five or more remain, the ratio of their totals is the bias, and each of the ship's figures is divided by it.

**Stages.** A positive figure is a loss, and a negative one is a gain.

| Stage | Cause | The difference between | It's shared among |
|-|-|-|-|
| `loading` | `shore_to_ship` | What left the shore, and what came aboard | All receivers, by bill of lading |
| `at_sea` | `passage` | What sailed, and what arrived | Those with a delivery still to come, by what's left of their bill |
| `discharge` | `ship_to_shore` | What left the ship, and what came ashore | Those at that call, by what each received |
| `discharge` | `residue` | What's aboard at the end, and before loading | Those at the last call, as for the last passage |
| `discharge` | `other_receivers` | A receiver's part after all of the above, and what they got | Nobody: over all receivers, it adds up to zero |

**Payment.** A receiver is due their share of what was loaded, up to their bill of lading. What they didn't receive of that, less the allowance, is payable.

**Excluded stages.** A parcel's `excluded_stages` lists any of `loading`, `at_sea` and `discharge`, each at most once, and is empty if the terms leave it out. The report's `excluded_liters` is the total of these two, and is negative if that's a gain:
- The receiver's own figures at those stages.
- Unless they exclude `discharge`, their loss under `other_receivers`, up to the other receivers' total loss at the stages that this receiver excludes. If either figure is a gain, this is 0. So an excluded loss stays excluded when others take their whole bills and leave this receiver short.

The loss that counts is their shortage less what's excluded, but never more than they're short of their due, so an exclusion never raises what's payable. The whole allowance comes off that.

**This can pay a receiver too little.** The cargo is commingled, so the readings can't say whose loss it was. Oil that was really delivered to the wrong receiver is excluded too, as far as the others' loss at those stages goes. It also looks only at their total, in which a gain hides a loss.

The stages are those after the bias. So **where a parcel excludes a stage, a change of bias can move what's payable,** and the balance and offers with it. Marking, unmarking, closing or reopening one of the vessel's earlier voyages can do that, even after a claim is paid. On a parcel that excludes nothing, the bias never changes what's payable.

**Warnings about her history.** These come after all of a report's other warnings, in this order, with a null reason. They change no figure and don't stop a closing, but like any warning they make a payment need a reason.

| Code | A report has it if |
|-|-|
| `bias_raises_payment` | More is payable to any receiver than would be with no bias |
| `earlier_voyage_open` | Any parcel excludes a stage, and the vessel has an earlier voyage that's open and not marked unreliable, whether or not it was ever closed |

The bias takes the shore to be right. A load port that always overstates looks just like a ship that reads low, and the warning can't say which it is. It doesn't name the receiver or the amount, and there's none if the bias lowers a payment.

## Doubts
A slip in the entries can look like lost cargo. So closing a complete voyage looks for these, in order. Quantities are net standard liters before any bias, and "loaded" is the shore's total at the load ports.

| Code | It arises if |
|-|-|
| `repeated_readings` | A shore tank whose net liters changed appears more than once, with the same name and all the same readings, at any port and under any receiver |
| `cargo_left_aboard` | What's aboard after the last call, less what was aboard before the first, is more than 1% of what was loaded |
| `bills_differ_from_loaded` | The bills' total is above or below what was loaded by more than 1% of that |
| `large_difference` | The two figures behind any `shore_to_ship`, `passage` or `ship_to_shore` difference are apart by more than 3% of the larger |

The first doubt that isn't accepted gets 422 with its code, and the voyage stays open. For repeats, the message names each tank with its calls, in order of first appearance, and past 20 says how many more there are. Otherwise it gives the two quantities, or each large difference's cause, call and two figures. If the entries are right, claims staff close her with a body that names each doubt:

    {"accept": ["cargo_left_aboard"], "reason": "Pump failed"}

A body needs a reason of 1 to 2,000 characters that isn't blank, and an unknown code gets 400. Naming a doubt that doesn't arise has no effect. Reopening ends the acceptance.

A report's `warnings` lists the voyage's doubts, each with its `code` and the `reason` given at closing. That's null if she was closed before that doubt was looked for, and she stays closed. Next comes `unreliable`, with the mark's reason, while she's so marked. A doubt changes no figure, and doesn't keep a voyage out of her vessel's history.

**What isn't caught.** A smaller slip, of 1% or less, raises no doubt, and nor does a copy with one reading changed. Nor do slips that leave these totals as they were, such as two bills that are swapped. A reading that's out by 3% or less isn't a large difference, though that's six times an allowance of 0.5%, and several such differences aren't added up. The figures are a call's totals, so a small receiver's delivery can be far out beside a large one's. And a large difference doesn't say whether ship or shore is right, or whether the oil was really lost.

## Claims
A claim is `open`, `settled` or `void`. It can be entered on an open or a closed voyage, for a receiver who has a parcel (or it gets 422 `unknown_receiver`), and for 1 to a billion liters. Its reference can't be that of another of the voyage's claims, unless that one is void (409 `reference_taken`). New terms that would drop or rename its receiver get 409 `receiver_has_claim`, until it's void.

**The offer.** In a report, each receiver has `paid_liters`, the total of their settled claims on that voyage, and `balance_liters`, which is payable less paid. That's negative if a correction, new terms or a change of bias has left them overpaid. An open claim on a closed voyage is offered the lesser of what's claimed and that balance, and never less than zero.

**Settling.** Paying 0 rejects the claim. A payment is refused for the first of these that applies:

| Refusal | It applies if |
|-|-|
| 409 `claim_not_open` | The claim is already settled or void |
| 409 `voyage_open` | The voyage isn't closed |
| 422 `above_offer` | The payment is above the offer, which the message gives |
| 422 `reason_needed` | There's no reason, and the payment is below the offer or the report has a warning |

The claim's `settlement` then has `paid_liters`, `reason`, `settled_by` and `settled_at`, and the claim keeps the voyage's whole report as it stood just before. The voyage can still be reopened, corrected and marked. Her own report follows those changes, and the kept one doesn't.

**Voiding** is for a claim that was withdrawn or entered wrongly. Its payment stops counting, so those liters can be offered again, but its settlement and kept report can still be read. Any settled claim can be voided, but **void one only if its payment was never made, or has been paid back.** Voiding it again gets 409 `claim_void`. A claim can't otherwise be changed or deleted.

**A limit.** A payment above the offer, such as for goodwill, can't be recorded.

## What's proved, and what isn't
### Proved
These hold of the calculation in src/rules, whenever it returns a result:
- **Readings.** A factor is the table's own, or is on the line between the entries on each side, and there's none outside the table. A reading's net liters follow the formula above, and a call's figures are the totals of its tanks.
- **A complete voyage.** One is accepted only if its calls are numbered from 1 with no gap, its loading comes first, cargo moves the right way at each call, each delivery has a parcel and each parcel a delivery.
- **Doubts.** A voyage's doubts are exactly those in the table above. She passes the check at closing exactly when each is accepted by name, with a reason. A request to close her can't succeed without passing that check.
- **Warnings.** They list each of the voyage's doubts once, in order, and no other, and then the unreliable mark if there is one. A doubt has the reason from the closing exactly if it was accepted then.
- **Warnings about her history.** If there's a bias and an exclusion, `bias_raises_payment` is given exactly when some receiver's payable figure is above that in a report with no bias. Otherwise it's never given, and that it can't apply then is only tested. `earlier_voyage_open` is given exactly when there's an exclusion and such a voyage was found. Finding her is only tested.
- **Bias.** It rests on the latest 20 reliable voyages, each kept or dropped as described above. There's a bias exactly when five or more are kept, and it's the ratio of their totals, to four places. Without one, the ship's figures stay as they are. An unreliable voyage leaves the bias as it would be without her.
- **The voyage's figures.** What was loaded and received, each difference and each stage are those that the report's calls show, with the report's bias.
- **Each receiver's figures.** They're credited with their own deliveries. Their share of what was loaded, and of each difference, is less than a liter from the exact share by the table of stages. So nobody's share is more than the whole difference, and nobody shares in a passage, discharge or residue after their last delivery. The rest of their shortage is listed as `other_receivers`, which doesn't show that anyone else got the oil.
- **Adding up.** The three stages add up exactly to the shortage, for the voyage and for each receiver, and each stage is the sum of its listed differences. The receivers' shares of what was loaded, of each difference and of each stage add up to the voyage's. For discharge, that rests on a check of their deliveries that's made on every report.
- **Payment.** The allowance is the contract's, rounded up. The excluded and payable figures are exactly as described above. So what's payable is never more than the receiver's own shortage beyond the allowance, or their own loss beyond it at the stages that count. If others leave them short by no more than those others lost at the stages that this receiver excludes, none of that is payable.
- **Balances.** A receiver's paid figure is the total of the payments in their name. Their balance is payable less paid.
- **Offers and settling.** An offer is the lesser of what's claimed and the balance, and never below zero. The check on a payment gives `above_offer` or `reason_needed` exactly when the table of refusals says so. A payment that passes is zero, or is no more than what's claimed and leaves the receiver's total within what's payable. A request to settle can't succeed without passing that check.

They don't show:
- **That the right records are used.** Finding a voyage's surveys, terms, earlier voyages and payments, handing them and the request to the calculation, and storing or sending its answer are only tested. The `claim_not_open` and `voyage_open` refusals aren't proved either, and nor is what happens when requests arrive together.
- **That the entries are right.** A call can be left out or entered twice. A mistyped delivery can become payable with no warning, if its call's total stays within 3%.
- **Whose loss it was.** What's excluded of `other_receivers` follows the rule above, and the rest counts as discharge. So a receiver can be paid on a voyage that lost nothing, or be paid too little.
- That a good voyage is accepted, or that the calculation never panics.

### Checked as it runs
The database refuses these, whether they come from a route or from another program:
- A change to a closed voyage's surveys, parcels or terms, or her removal.
- A change to a correction table's entries.
- An excluded stage that isn't one of the three. It doesn't look for one that's listed twice.
- Putting another row in the place of a table, a vessel, a voyage or an account that's in use.
- A reopening that keeps the reason for which her doubts were accepted.
- A claim that isn't void, if its receiver has no parcel or another such claim on the voyage has its reference.
- Removing a claim, changing what was entered, or undoing its settlement or its voiding.
- A change to a settlement or its kept report.
- A payment that takes a receiver's total above the payable figure that's stored with it. The database doesn't work that figure out, or look at whether the voyage is closed.
- Stored totals of a closed voyage, which later biases use, that aren't those of her loading surveys. It works them out again whenever they're written. Voyages that were closed before this check was added haven't been checked. To check them, run `update voyage set is_closed = true where is_closed`, which fails if any is wrong.

A role that may disable triggers gets past these. And any program that may write can reopen a voyage, change her and close her again, even if she's then incomplete or has a doubt that nobody accepted. Her report still lists that doubt.

That the receivers' deliveries add up to the voyage's is checked on every report.

### Only tested
- Against plain models, on drawn inputs: who gets each odd liter, the call under which `other_receivers` is listed, and finding a vessel's earlier voyages, their order, their marks and which are open in the database, and the repeated tanks that a refusal names.
- On drawn inputs: that good voyages are accepted, that the bias never changes what's payable on a parcel that excludes nothing, that an exclusion changes no shortage, stage or difference and nothing for another receiver, that nothing is payable if the voyage lost oil only at excluded stages and the first receivers took their whole bills, that the database's totals agree with the program's, that only an account's latest token works, and that a report shows the mark while it's there.
- Against a plain list, on drawn histories of claims, payments, voidings, corrections, exclusions and marks: each offer, refusal and balance, and that a kept report is the one from just before its payment and stays so. On drawn voyages, that a payment changes no other figure.
- On drawn voyages: that a last call left out, a call or a tank entered twice, or a mistyped bill either stops the closing or moves no receiver's shortage or payment by more than 1% of the cargo.
- On each kind of reading, mistyped by a few amounts: that it stops the closing, or shows no loss or gain of over 3%.
- On mixes of three biases and two receivers' exclusions: that `bias_raises_payment` is given exactly when a new vessel would pay someone less.
- On each mix of doubts and acceptances: which doubt is refused first, that the reason reaches the report, and that accepting changes no figure. The figures are worked out without the acceptance.
- By examples: that each call has the same ship's tanks, a refusal's message, that reopening ends an acceptance, that an older one doesn't cover a large difference, that the warnings about her history come last and change no figure, storing a parcel's excluded stages and refusing a bad list, entering and listing claims, that a kept report outlasts a change of bias, the way from a request through the database to a report, and the database's checks above. A script runs this page's example.
- Races: closing a voyage against each kind of change to her, with either request starting at each of the other's trips to the database, and a report against a correction. In the same way, a payment against another, a reopening, a mark, a voiding or a change to the vessel's history, and a new claim against new terms or another with its reference. A script sends 60 payments at once to two copies of the server. That's a sample of the possible orders.
- The roles, on every route.
