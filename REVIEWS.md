# Reviews

## 2027-01-08, at 0407e4c
**No bug was found.** The gaps below follow the tickets or are named in README.md or NOTES.md, but
each could cost somebody, so they're for the owner to decide.

### What was tried
All of it was over HTTP, on the built server and Postgres.
- An exact model, written for this review, on 805 drawn voyages with 2,006 parcels. They had several
  stops, temperatures, water, residue, exclusions, marks, reopenings and same-day ties, and 324 had a
  bias. Each bias, receiver's stage, excluded and payable figure agreed, given the cap in gap 5.
- Bad lists of stages, misspelled and repeated fields, extreme dates and numbers, and names with
  quotes, braces, line breaks, NUL or emoji. Each was refused with a 4xx, or worked.
- A stranger and a surveyor on staff routes, and repeats with and without an idempotency key.
- 240 payments, 24 at a time, on two servers while the vessel's history was marked and reopened.
  One server was killed midway, and the other restarted. Nobody was overpaid, no answered payment
  was lost, and each kept report counted the payments before it.
- An upgrade from the build before exclusions. A kept report stayed the same, byte for byte.
- A vessel with 3,000 voyages, and voyages with 50 calls, 100 receivers and over 2,000 tanks at a call.
  The slowest closing took 2.4 s, and a report or a payment under 0.7 s.

### For the owner to decide
Each was seen, and the worst is first. Factors are 1, allowances 0.5% and vessels new, unless it
says otherwise. No report here had a warning, except in gap 6.

1. **With several receivers, a loss at an excluded stage can still be paid.** Take the ticket's own
   example, with two bills of 50 million that both exclude `loading`. The shore loads 100 million,
   and the ship takes 99 and delivers it all: 50 to A at call 2, and 49 to B at call 3. The voyage's
   stages are 1,000,000, 0 and 0, yet **250,000 are payable to B**. A's half of the loading loss
   reaches B as `other_receivers`, which counts as discharge.
   It also works against a receiver. A and B have bills of 1,000,000, and exclude all but `at_sea`.
   40,000 are lost on the first passage, A gets their whole bill, and B is 40,000 short. 15,000 are
   payable to B, where all of it, less the allowance, would be 35,000.
   This follows "use the receiver's own stages", but the first port often takes its whole bill.
   Should `other_receivers` count as discharge when a stage is excluded?
2. **A slip of any size in a delivery or a ship's reading raises no doubt.** 1,000,000 are loaded
   and discharged, and a delivery of 998,000 is typed as 99,800: **895,200 are payable**, in place
   of 0. The same goes for a discharge that's left out, if the later calls are numbered without it:
   half of that cargo shows as lost at sea, and 495,000 are payable.
   Exclusions let the ship's readings move a payment too. A excludes `loading` and gets 970,000 of
   1,000,000, so 25,000 are payable. Type the ship's figure after loading as 100,000, and **0 are
   payable**, on stages of 900,000, -900,000 and 30,000.
   Should a difference that's far too large be a doubt?
3. **A payment can rest on a bias that's gone for a moment.** Five earlier voyages give a bias of
   1.01. A excludes `loading`, the shore loads 1,000,000, the ship takes and arrives with 999,900,
   and A gets 980,000, so 5,000 are payable. While one of the five is reopened, **14,900 are offered,
   and can be paid with no reason**. Once she's closed again, unchanged, the balance is -9,900.
   Should the report warn while an earlier voyage is reopened?
4. **An older build ignores exclusions, and still starts on the new database.** On the ticket's
   voyage with `loading` excluded, the build at c472c33 paid 25,000 where 15,000 are payable. That
   can happen during an upgrade or after a rollback, and README.md doesn't say to stop old builds.
5. **The cap that NOTES.md asks about pays less than the ticket's formula.** Its example pays 0,
   where the formula gives 4,950. It isn't only an oddity: the cap lowered 108 of the 2,006 drawn
   parcels, whose bills were within 1.2% of what was loaded.
6. **Excluding `discharge` excludes oil that never left the ship.** The pumps fail, 500,000 of
   1,000,000 stay aboard, and staff accept the doubt. **0 are payable**, though such contracts make
   the carrier answer for the oil while it's aboard. Should residue still count?
7. **A voyage that's entered twice can be paid twice.** The same vessel, day, surveys and claim
   reference, under two voyage references, were paid 15,000 each.
8. **The other limits in README.md can be large.** Swapped bills of 2,000,000 and 1,000,000 make
   990,000 payable on a voyage that lost nothing. The 1% is of the whole cargo, so on 100 million
   liters, a last call of 900,000 can be left out, and 895,000 are payable on a bill of 1,000,000.

## 2027-01-08, at 939552c
**No bug was found.** This second review of the same code looked where the one above didn't.

### What was tried
All of it was on the built server and Postgres.
- 100 voyages with claims, payments and voidings, while the database's connections were cut 1,138
  times. Each failure got 503, and retries with an idempotency key did everything exactly once.
- A backup and restore, with a new `ADMIN_TOKEN`. Each voyage, claim and report read the same, byte
  for byte, and the old token was refused.
- Getting around the database's rules by SQL, as with `truncate`, `merge` or undoing a voiding. Each
  change that README.md says is refused was.
- Three servers starting at once on an empty database, and then racing for the same name,
  reference, terms or token. Each race left one winner.
- Up to 48 callers entering and settling their own voyages without a pause. With 16, no request
  failed. With 48, 8 of about 3,400 got 503, and worked when sent again.
- 613 drawn voyages at the edges: tanks of 0 to a billion liters, factors of 0.00001 to 2, and the
  whole range of temperatures. Each closed and was settled, its surveys read back as sent, and what
  was loaded and received agreed with an exact model. A bias from ten huge voyages was right too.
- Paging through each list with its filters, odd ways to write a number or send a body, and one
  idempotency key used by other accounts, on other claims and after a refusal.
- 50,000 closed voyages and 100,000 claims. Entering, closing, settling and listing took under 10 ms.

### For the owner to decide
These follow the tickets, README.md or NOTES.md, and are numbered on from the list above. Each was
seen, and the worst is first. Factors are 1, allowances 0.5% and vessels new, unless it says otherwise.

9. **A load port that always overstates becomes the ship's bias, and undoes the exclusion.** Sail the
   ticket's own example six times with one vessel and one receiver, who excludes `loading`. The shore
   says 100 million, and she takes and delivers 99. The first five pay 0. The sixth has a bias of
   0.99 and stages of 0, 0 and 1,000,000, and **500,000 were paid, with no warning or reason**. Yet
   ship and shore agreed to the liter at all six discharges. A ship on a regular run could meet this.
   Should a bias apply when her discharges don't bear it out?
10. **Accepting a doubt also accepts what staff weren't shown.** A and B have bills of 1,000,000, and
    get 1,000,000 and 900,000, so 95,000 are payable to B. Each rightly lists a tank "Line", 0→100.
    Enter A's T2, 0→100,000, under B as well. Closing names only "Line". Accept that, and **0 are
    payable**, with a warning that names no tank.
    The entries can also change before staff accept. Closing says that 10,001 were left aboard, a
    surveyor deletes the last call, and staff accept with "10,001 of sludge". She closes with 500,000
    aboard, and **495,000 are payable** under that reason.
    Should a refusal name every repeated tank, and an acceptance cover only what was shown?
11. **A mistyped factor in a table raises no doubt.** The factors at 15, 25 and 35 °C are 1, 0.992 and
    0.984. On a bill of 992,000, that much is loaded at 15 °C, and 1,000,000 are delivered at 25 °C,
    so 0 are payable. Type 0.929 for 0.992, and **58,040 are payable**, as a loss at sea with no
    warning. Should a table be refused if a factor rises with the temperature?
12. **One stray voyage can disqualify five that agree.** In gap 3's example, close a sixth earlier
    voyage with a ratio of 0.99. All six are now `far_from_average`, there's no bias, and what's
    payable goes **from 5,000 to 14,900**, with no warning. Should the furthest be dropped first?
13. **The readings behind a payment can be lost.** A gets 980,000 of 1,000,000 and is paid 15,000.
    Once she's reopened, any surveyor can replace another's survey. With 950,000, she closes with no
    warning and a balance of 30,000. The kept report has each call's totals, but not the tanks,
    temperatures, table or surveyor. Nor does it name the vessel or the voyage's reference, and new
    terms can change both. Should a settlement keep those too?
