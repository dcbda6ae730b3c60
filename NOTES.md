# Notes

## Rules that must always hold
1. The differences at loading, at sea and at discharge add up exactly to the overall difference, in
   whole liters, for the voyage and for each receiver.
2. No liter is counted twice or dropped: the receivers' figures add up to the voyage's.
3. A receiver bears only the differences that their oil was exposed to, in proportion to its part.
4. No figure rests on a guess. A temperature outside the table is refused, an incomplete voyage has
   no report, and a closed voyage's surveys, parcels and terms can't change until it's reopened.
5. What a closed voyage adds to her vessel's history is what her loading surveys show.
6. A voyage that's marked unreliable never influences a vessel's bias.
7. With too little history, the ship's readings aren't corrected for bias.
8. The bias never changes what's payable on a parcel that excludes nothing.
9. Only loss beyond the contract's allowance is recommended for payment.
10. A loss at a stage that the contract excludes is never recommended for payment, even if it's left
    to one receiver because another took their whole bill.
11. An exclusion changes no shortage, stage or difference, and no figure of another receiver. It can
    bring a warning, which belongs to the whole report, so a payment to another may need a reason.
12. A voyage can't be closed with any doubt, a large difference included, unless claims staff accept
    that doubt by name, with a reason.
13. A report has each warning exactly when it applies, whether it's for a doubt, the unreliable mark
    or the vessel's history. Neither a warning nor the acceptance of a doubt changes a figure.
14. No payment takes a receiver's total for a voyage above what's payable to them at that moment,
    even when requests arrive together.
15. A claim that isn't void has a receiver with a parcel, and a reference that no other such claim
    on the voyage has.
16. A claim changes only by being settled, once, or voided, once, and it's never deleted. Its
    settlement and kept report never change, whatever later happens to the voyage or her vessel's
    history.
17. A surveyor can't change a contract, a table or a voyage's standing, see a report, or see or
    change a claim.
18. Only an account's latest token works. For account 1, that's `ADMIN_TOKEN`.

## Other rules
- Figures are in liters, and never in money.
- A voyage has one grade: one commingled cargo and one correction table. All of her loading comes
  before her first discharge.
- A bias needs five qualifying voyages.
- "Loaded" is the shore's total at the load ports, and is shared in proportion to the bills of lading.
- Oil that a receiver leaves aboard is their shortage at discharge, under `other_receivers`, even if
  it's then lost at sea or stays as residue.
- A receiver's own shortage is set against the allowance, so a voyage that lost nothing can still
  have a figure to pay.
- A gain at one stage that counts is set against a loss at another, and likewise among the stages
  that are excluded.
- Excluding `discharge` excludes all that the report places there, including residue and what went
  to other receivers.
- `"excluded_stages": null` gets 400.
- A report that was kept before stages could be excluded has no `excluded_stages` or
  `excluded_liters`.
- A voyage's own report is worked out when it's asked for, so marking a voyage unreliable can move
  a later voyage's shortage between stages, and change what's payable on a parcel that excludes one.
  So can reopening her, until she's closed again. Correcting a voyage can change any of her figures.
  The earlier figures are kept only with a claim settled on them.
- `/healthz` doesn't ask the database, so it answers 200 while that's down.
- One company uses the service, and anyone who's signed in sees all of its voyages and surveys.
- A voyage is earlier only if it started on an earlier day. Among earlier voyages of the same day,
  the one entered last counts as the latest.
- A voyage that's marked unreliable still has a report of its own, with the same figures.
- The bias comes from loadings alone, and applies to all of the ship's figures, including residue.
- A survey is refused with 422 if cargo moves the wrong way, a loading moves none, or a receiver has
  no parcel. Entering a call again replaces it, and the earlier survey isn't kept.
- To be closed, a voyage needs calls numbered from 1 with no gap, the same ship's tanks at each, and
  a delivery for every parcel. A receiver who got nothing needs a delivery of zero.
- A closing's body is checked first, so a bad one gets 400 even if the voyage has no doubt, is
  incomplete or is already closed. One with a reason and no `accept` accepts nothing, and `{}` gets
  400.
- A tank that's repeated with two different sets of readings is named, and counted, once for each.
- A large difference has no least size, so 10 liters against 9 is one. The message lists them in
  sailing order, each with the figure that was measured first before the other.
- The reason for accepting doubts is shown only in the report. Who gave it isn't stored, and it's
  dropped when the voyage is reopened.
- A claim's body is checked before its id. An unknown receiver is refused before a taken reference.
- A claim's `received_on` isn't compared with the voyage's dates, or with today's.
- A rejected claim is `settled`, with 0 paid. Until it's voided, it keeps its reference, and its
  receiver can't be dropped.
- An offer holds nothing back. Each of a receiver's open claims is offered from the same balance.
- A settlement's reason is kept even if none was needed.
- Claims and payments go by the receiver's name, so they stay with it if the bills are changed or
  reordered. One voyage's overpayment isn't set against another's balance.
- Every reading needs a temperature that the table covers, even for an empty tank.
- A table can't be changed. To correct one, add another and move the voyages to it.
- The allowance is a percentage of the bill of lading, rounded up to a whole liter. One receiver's
  gain isn't set against another's shortage.
- When a difference is shared, odd liters go to the largest remainders, and in a tie to the receiver
  who is listed first. A gain is shared as a loss of the same size would be. A receiver who shares
  in a difference has a weight of at least one liter.
- Names are compared exactly. A vessel's or a table's is unique, and so is a voyage's reference for
  its vessel.
- Temperatures have up to 2 decimal places, percentages 3 and a table's factors 5. More are refused.
  An interpolated factor is rounded to 5, and a bias to 4.
- The limits are 256 KiB for a request, 50 calls and 100 receivers for a voyage, and a billion liters
  for a tank or a bill. A table's factors are above 0 and at most 2, at up to 1,000 °C.
