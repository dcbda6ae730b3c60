# Where the Cargo Went Missing

When a tanker delivers less oil than she loaded, the buyers claim for the shortage. This service tells the tanker company where the oil went missing, and how many liters it should pay for. It's an HTTP API that keeps its data in Postgres.

A **voyage** carries one cargo for one or more **receivers**, who take delivery of it. Each receiver's part is a **parcel**. Its **bill of lading** is the document that says how many liters they should get, and its **allowance** is the percentage of those that may be lost without payment. A voyage's **terms** list her parcels, along with such things as her vessel (the ship) and her start date.

Each stop at a port is a **call**, where the ship either loads or **discharges** (unloads). A **surveyor** measures the ship's tanks and the shore's, before and after, and enters those readings as a **survey**. Once every survey is in, claims staff **close** the voyage, which freezes her entries. Her **report** then divides the shortage among three **stages**: loading, at sea and discharge. It also says what's payable to each receiver.

## Try it
You need Stet, Postgres 14 or later, and curl 7.82 or later. Run these from the project's top. They start the server in the background, on a development database, and wait until it answers.

    stet build
    export ADMIN_TOKEN=$(openssl rand -hex 16)
    kit/bin/with-database tmp/main > server.log 2>&1 &
    curl -s --retry 30 --retry-connrefused 127.0.0.1:8080/healthz

The server creates its own tables. Set `DATABASE_URL` to use your own database, and `HOST` or `PORT` to listen elsewhere. The example's ids assume that the database is new.

In the same shell, add a ship and a **correction table**, whose factors convert a volume at any temperature to a standard one. Then enter a voyage with one parcel and two calls, close her, and ask for her report.

```sh
api() {
  curl -s -w '\n' -X "$1" "127.0.0.1:8080$2" -H "Authorization: Bearer $ADMIN_TOKEN" ${3:+--json "$3"}
}

api POST /vessels '{"name": "Tern"}'
api POST /tables '{"name": "Brent", "entries": [
  {"celsius": 5, "factor": 1.01}, {"celsius": 45, "factor": 0.97}]}'
api POST /voyages '{"vessel_id": 1, "reference": "V1", "started_on": "2027-01-02", "table_id": 1,
  "parcels": [{"receiver": "Acme", "bill_of_lading_liters": 980000, "allowance_percent": 0.5}]}'

api PUT /voyages/1/calls/1 '{"kind": "loading", "port": "Sullom Voe",
  "shore": [{"name": "T7", "before": {"liters": 1500000, "celsius": 35}, "after": {"liters": 500000, "celsius": 35}}],
  "ship": [{"name": "1C", "before": {"liters": 0, "celsius": 15}, "after": {"liters": 989000, "celsius": 25}}]}'
api PUT /voyages/1/calls/2 '{"kind": "discharge", "port": "Rotterdam",
  "ship": [{"name": "1C", "before": {"liters": 978500, "free_water_liters": 1500, "celsius": 15},
    "after": {"liters": 2000, "residue_liters": 2000, "celsius": 15}}],
  "deliveries": [{"receiver": "Acme", "shore": [{"name": "A1", "before": {"liters": 0, "celsius": 15},
    "after": {"liters": 975000, "celsius": 15, "water_percent": 0.1}}]}]}'

api POST /voyages/1/close
api GET /voyages/1/report
```

The report shows a shortage of 5,975 liters: 890 at loading, 2,110 at sea and 2,975 at discharge. The allowance is 4,900, so 1,075 are payable.

Now Acme makes a **claim** for the whole shortage. The service works out an **offer**, and staff **settle** the claim by recording what was paid.

```sh
api POST /voyages/1/claims '{"receiver": "Acme", "reference": "C1", "received_on": "2027-01-08",
  "claimed_liters": 5975}'
api GET /claims/1
api POST /claims/1/settle '{"paid_liters": 1075}'
api GET /voyages/1/report
api GET /claims/1/report
```

The offer is 1,075. Once that's paid, the voyage's report has 1,075 paid and a balance of 0. The claim keeps the report as it was just before, with 0 paid and a balance of 1,075.

A contract may **exclude** a stage, which means that the company doesn't pay for what's lost there. Say that Acme's turns out to exclude loading. Staff reopen the voyage, correct her terms and close her again.

```sh
api POST /voyages/1/reopen
api PUT /voyages/1 '{"vessel_id": 1, "reference": "V1", "started_on": "2027-01-02", "table_id": 1,
  "parcels": [{"receiver": "Acme", "bill_of_lading_liters": 980000, "allowance_percent": 0.5,
    "excluded_stages": ["loading"]}]}'
api POST /voyages/1/close
api GET /voyages/1/report
```

The shortage and its stages are the same. Now 890 are excluded and 185 are payable, so the balance is -890. Acme has been overpaid.

Stop the server with `kill %1`.

## How the figures are made
**Readings are put on one basis.** A tank also holds **free water**, which lies under the oil, and **residue**, which can't be pumped out. Each reading becomes `(liters − free water − residue) × factor × (1 − water percent) + residue`, to the nearest liter. The factor is interpolated from the voyage's table.

**The ship's figures are corrected for her bias,** which is her habit of reading high or low. Staff **mark** a voyage unreliable if its readings can't be trusted, as in a heavy swell. The service takes the ship's latest 20 voyages that are earlier, closed and not marked unreliable. For each, it divides what the ship says she loaded by what the shore says. It drops the ratios that are over 2% from 1, and then those that are over 0.3% from the ratio of the rest's totals. If five or more remain, the ratio of their totals is the bias, and each of the ship's figures is divided by it.

**Each difference is placed at a stage, and shared among the receivers.** A positive figure is a loss, and a negative one is a gain. A **passage** is the trip between two calls, and "loaded" always means the shore's total at the load ports.

| Stage | Cause | The difference between | It's shared among |
|-|-|-|-|
| `loading` | `shore_to_ship` | What left the shore, and what came aboard | All receivers, by bill of lading |
| `at_sea` | `passage` | What sailed, and what arrived | Those with a delivery still to come, by what's left of their bill |
| `discharge` | `ship_to_shore` | What left the ship, and what came ashore | Those at that call, by what each received |
| `discharge` | `residue` | What's aboard at the end, and before loading | Those at the last call, as for the last passage |
| `discharge` | `other_receivers` | A receiver's part after all of the above, and what they got | Nobody, since it adds up to zero over all receivers |

**Only loss beyond the allowance is payable.** What was loaded is shared in proportion to the bills, and a receiver is due their share, up to their bill. What they didn't get of that, less the allowance, is payable.

**A loss at an excluded stage doesn't count.** A receiver's `excluded_liters` is the total of these two:
- Their own figures at the stages that they exclude.
- Their loss under `other_receivers`, up to what the others lost in all at those stages. That keeps a loss excluded when others take their whole bills and leave this receiver short. It's 0 if they exclude `discharge`, or if either figure is a gain.

The loss that counts is their shortage less what's excluded, but never more than they're short of their due. The whole allowance comes off that.

## Doubts and warnings
A slip in the entries can look like lost cargo, so closing a voyage looks for four **doubts**, in this order. It uses the figures from before any bias.

| Doubt | It arises if |
|-|-|
| `repeated_readings` | A shore tank whose contents changed is listed more than once, with the same name and readings, at any port and under any receiver |
| `cargo_left_aboard` | What's aboard at the end, less what was aboard before loading, is more than 1% of what was loaded |
| `bills_differ_from_loaded` | The bills' total differs from what was loaded by more than 1% of that |
| `large_difference` | The two figures behind a `shore_to_ship`, `passage` or `ship_to_shore` difference are more than 3% of the larger apart |

The first doubt that isn't accepted gets 422 with its code, and the voyage stays open. If the entries are right, staff close her with a body that accepts each doubt by name. Reopening her ends the acceptance.

    {"accept": ["cargo_left_aboard"], "reason": "Pump failed"}

A report lists its **warnings** in this order. They change no figure, but a payment needs a reason while there is one.

| Warning | A report has it if |
|-|-|
| Each doubt's code | The voyage has that doubt. It shows the reason that was given at closing |
| `unreliable` | Staff have marked the voyage unreliable. It shows their reason |
| `bias_raises_payment` | More is payable to some receiver than would be with no bias |
| `earlier_voyage_open` | A parcel excludes a stage, and the vessel has an earlier voyage that's open and not marked unreliable |

## Claims and payments
A claim is `open`, `settled` or `void`. A receiver's **balance** is what's payable to them, less what's been paid on their settled claims for that voyage. An open claim on a closed voyage is offered the lesser of that balance and what's claimed, and never less than zero.

Staff settle a claim by paying on it, or reject it by paying 0. A payment is refused for the first of these that applies.

| Refusal | It applies if |
|-|-|
| 409 `claim_not_open` | The claim is already settled or void |
| 409 `voyage_open` | The voyage isn't closed |
| 422 `above_offer` | The payment is above the offer, which the message gives |
| 422 `reason_needed` | There's no reason, and the payment is below the offer or the report has a warning |

A settled claim keeps the report as it stood just before the payment. The voyage's own report follows later corrections, and the kept one doesn't.

Staff **void** a claim that was withdrawn or entered wrongly. Its payment stops counting, so those liters can be offered again. Void a settled claim only if its payment was never made, or has been paid back.

## Routes
The roles are `surveyor`, `claims` and `admin`, and each may do all that the ones before it may. Lists of vessels, tables, voyages and claims take `limit` and `after`. NOTES.md has the finer rules.

| Route | Role | What it does |
|-|-|-|
| `POST /accounts` | admin | Adds an account, with a `name` and a `role` |
| `POST /accounts/:id/token` | admin | Returns a new bearer token, and ends the last |
| `POST /vessels`, `/tables`, `/voyages` | claims | Adds one, and returns its `id` |
| `GET /vessels`, `/tables`, `/voyages` | surveyor | Lists them. Voyages also take `vessel_id` |
| `GET /tables/:id`, `/voyages/:id` | surveyor | Shows one |
| `PUT /voyages/:id` | claims | Replaces an open voyage's terms |
| `PUT`, `GET`, `DELETE /voyages/:id/calls/:number` | surveyor | Enters, shows or removes a survey. Calls are numbered from 1, in sailing order |
| `GET /voyages/:id/calls` | surveyor | Lists the calls, with who entered each and when |
| `POST /voyages/:id/close`, `/reopen` | claims | Freezes a complete voyage, or allows corrections again |
| `PUT`, `DELETE /voyages/:id/unreliable` | claims | Marks a voyage with a `reason`, or removes the mark |
| `GET /voyages/:id/report` | claims | Shows a closed voyage's warnings and figures |
| `GET /vessels/:id/bias` | claims | Shows the vessel's bias now, and the voyages behind it |
| `POST /voyages/:id/claims` | claims | Enters a claim, on an open or a closed voyage |
| `GET /claims` | claims | Lists them without their offers. It takes `status` and `voyage_id` |
| `GET /claims/:id` | claims | Shows one, with its offer or its settlement |
| `POST /claims/:id/settle` | claims | Records `paid_liters`, with an optional `reason` |
| `GET /claims/:id/report` | claims | Shows the report that it was settled on |
| `POST /claims/:id/void` | claims | Voids an open or a settled claim, with a `reason` |
| `GET /healthz` | anyone | Says that the server is up. It doesn't ask the database |

## Limits
**Running it**
- Stop older builds before an upgrade, since they ignore newer rules.
- One company uses the service, and anyone who's signed in sees all of its voyages and surveys.
- A voyage carries one grade of oil, with one table, and does all of her loading before she discharges.
- A voyage may have 50 calls and 100 receivers. A tank, a bill or a claim may be for a billion liters, and a request may have 256 KiB.

**Slips that raise no doubt**
- A slip in the bills or in what's left aboard passes if it's within 1% of the cargo, even if it's a whole call that was left out. So do two bills that are swapped, and a copied tank with one reading changed.
- A reading that's out by 3% or less passes, though that's six times an allowance of 0.5%. Several such differences aren't added up.
- The 3% goes by a call's totals, so a small receiver's delivery can be far out beside a large one's. When there is a large difference, the service can't say whether ship or shore is right.
- A table's factors aren't checked for slips.
- A voyage that's entered twice, under two references, can be paid twice.
- An acceptance covers the entries as they are at closing, even if they changed after the refusal.

**The bias**
- It takes the shore to be right, so a load port that always overstates looks like a ship that reads low. The warning doesn't name the receiver or the amount, and there's none if the bias lowers a payment.
- One stray voyage can disqualify five that agree, by pulling the average away from them. Marking her unreliable brings the bias back.
- Where a parcel excludes a stage, a change of bias can move what's payable, even after a claim is paid. Marking, unmarking, closing or reopening an earlier voyage can do that.

**Payments**
- Figures are in liters, and never in money. A payment above the offer, such as for goodwill, can't be recorded.
- The parcels are mixed in the ship's tanks, so the readings can't say whose oil was lost. A receiver can be paid on a voyage that lost nothing, if another got their oil.
- For the same reason, an exclusion can pay too little. Oil that went to the wrong receiver is excluded too, as far as the others' loss at those stages goes. Only their total is looked at, and in that a gain hides a loss.
- Excluding `discharge` excludes oil that's left aboard, and oil that went to other receivers.
- A kept report has each call's totals, and not the readings. Correcting a survey loses the readings that were paid on.

## What's proved, and what's only tested
### Proved
Stet's prover shows that these hold of the calculation in src/rules, for every input on which it gives an answer.
- **Readings.** Each follows the formula above, with its factor from the table, and a call's figures are the totals of its tanks. A temperature outside the table is refused.
- **Complete voyages.** A voyage passes as complete only if her calls have no gap, her loading comes first, cargo moves the right way, each delivery has a parcel and each parcel a delivery.
- **Bias.** It's worked out as described above. An unreliable voyage has no influence on it, and with fewer than five that qualify, the ship's figures stay as they are.
- **Stages.** Each difference and stage is the one that the calls show. The three stages add up exactly to the shortage, for the voyage and for each receiver.
- **Shares.** Each receiver is credited with their own deliveries, and their share of what was loaded, and of each difference that's shared, is less than a liter from the exact one. Their figures add up to the voyage's, though for deliveries and the discharge stage, that rests on a check that's made on every report.
- **What's payable.** The allowance, what's excluded and what's payable are exactly as described above. So only loss beyond the allowance, at the stages that count, is payable.
- **Doubts.** A voyage has exactly the doubts in the table. A request to close her succeeds only if it passes the check that each is accepted by name, with a reason.
- **Warnings.** A report lists exactly the warnings in the table, in that order, with two gaps. Finding an earlier open voyage is only tested, and so is that `bias_raises_payment` can't apply without both a bias and an exclusion.
- **Payments.** Balances, offers, `above_offer` and `reason_needed` are as described above. A request to settle succeeds only if it passes that check, and a payment that passes never takes its receiver's total above what's payable.

The proofs don't show that the entries are true, that a good voyage is accepted, or that the calculation never panics.

### Checked by the database
Postgres refuses these, whether they come from a route or from another program:
- Removing a closed voyage, changing her surveys, parcels or terms, or reopening her and keeping the acceptance.
- Storing totals for a closed voyage that aren't those of her loading surveys. Later biases rest on those.
- Changing a table's factors, excluding an unknown stage, or putting another row in the place of one that's in use.
- Removing a claim, changing what was entered or settled, or undoing a settlement or a voiding.
- Leaving a claim that isn't void without a parcel, or with the reference of another such claim on the voyage.
- Paying a receiver more in all than the payable figure that's stored with the payment.

It doesn't work out what's payable, see that a paid voyage is closed, or look for a stage that's listed twice. Another program can reopen a voyage, change her and close her again, even if she's incomplete or has a doubt. A role that may disable triggers gets past these checks.

### Only tested
- **The way through the server.** That covers roles and tokens, finding the right records, storing and sending the answers, and the refusals' messages. It also covers `claim_not_open` and `voyage_open`, the database's checks, and upgrades from older builds.
- **Plain models.** On generated inputs, simple models check who gets each odd liter, which voyages a bias rests on, which repeats a refusal names, and whole histories of claims, payments and kept reports.
- **What mustn't change.** On generated voyages, the bias doesn't change what's payable where nothing is excluded, an exclusion changes no figure of another receiver, and a payment changes only what's paid and the balance. On each mix of doubts, accepting them changes no figure.
- **Slips.** On the voyages that are tried, a last call that's left out, a call or a tank that's entered twice, or a mistyped bill either stops the closing or moves no receiver's shortage or payment by over 1% of the cargo. A mistyped reading either stops it or shows no loss or gain of over 3%.
- **Requests that arrive together.** A closing races each change to the voyage. A payment races another payment, a reopening, a mark, a voiding and a change to the vessel's history. These try a sample of the possible orders.
- **The built server.** Scripts run this page's example, the largest voyage, and 60 payments at once on two copies of the server.

To check all of it, run `stet prove --thorough` and then `stet test --thorough --scripts`. AGENTS.md says where things are in the code.
