# Notes

## Rules that must always hold
1. The differences at loading, at sea and at discharge add up exactly to the overall difference, in
   whole liters, for the voyage and for each receiver.
2. No liter is counted twice or dropped: the receivers' figures add up to the voyage's.
3. A receiver bears only the differences that their oil was exposed to, in proportion to its part.
4. No figure rests on a guess. A temperature outside the table is refused, an incomplete voyage has
   no report, and a closed voyage's surveys, parcels and terms can't change until it's reopened.
5. What a closed voyage adds to her vessel's history is what her loading surveys show.
6. A voyage that's marked unreliable never influences a vessel's bias.
7. With too little history, the ship's readings aren't corrected for bias.
8. The bias never changes what's payable on a parcel that excludes nothing.
9. Only loss beyond the contract's allowance is recommended for payment.
10. A loss at a stage that the contract excludes is never recommended for payment, even if it's left
    to one receiver because another took their whole bill.
11. An exclusion changes no shortage, stage or difference, and no figure of another receiver. It can
    bring a warning, which belongs to the whole report, so a payment to another may need a reason.
12. A voyage can't be closed with any doubt, a large difference included, unless claims staff accept
    that doubt by name, with a reason.
13. A report has each warning exactly when it applies, whether it's for a doubt, the unreliable mark
    or the vessel's history. Neither a warning nor the acceptance of a doubt changes a figure.
14. No payment takes a receiver's total for a voyage above what's payable to them at that moment,
    even when requests arrive together.
15. A claim that isn't void has a receiver with a parcel, and a reference that no other such claim
    on the voyage has.
16. A claim changes only by being settled, once, or voided, once, and it's never deleted. Its
    settlement and kept report never change, whatever later happens to the voyage or her vessel's
    history.
17. A surveyor can't change a contract, a table or a voyage's standing, see a report, or see or
    change a claim.
18. Only an account's latest token works. For account 1, that's `ADMIN_TOKEN`.

## Other rules
These are the ones that neither SPEC.md nor README.md gives.

### Entries
- A name has 1 to 100 characters, and a reason 1 to 2,000. Neither may be blank.
- Names are compared exactly. A vessel's or a table's is unique, and so is a voyage's reference for
  its vessel.
- Asking for a new token for account 1 gets 409.
- A table can't be changed, so to correct one, add another and move the voyages to it. Its factors
  are above 0 and at most 2, at up to 1,000 °C.
- Temperatures have up to 2 decimal places, percentages 3 and a table's factors 5. More are refused.
  An interpolated factor is rounded to 5, and a bias to 4.
- Every reading needs a temperature that the table covers, even for an empty tank.
- A survey is refused with 422 if cargo moves the wrong way, a loading moves none, or a receiver has
  no parcel. Entering a call again replaces it.
- `excluded_stages` lists each stage at most once, and is empty if it's left out. A null gets 400.

### Closing
- To be closed, a voyage needs the same ship's tanks at each call. A receiver who got nothing needs
  a delivery of zero.
- A closing's body is checked first, so a bad one gets 400 even if the voyage has no doubt, is
  incomplete or is already closed. A body needs a reason, so `{}` is bad, and so is an unknown code.
- A body with no `accept` accepts nothing. Naming a doubt that doesn't arise has no effect.
- A tank's contents changed if its liters differ once they're on one basis.
- The refusal for repeats names each tank with its calls, in order of first appearance, and past 20
  says how many more there are. A tank that's repeated with two sets of readings counts twice.
- A large difference has no least size, so 10 liters against 9 is one. The refusal lists each in
  sailing order, with its cause, its call and its two figures in the order that they were measured.
- The refusals for the other two doubts give the two quantities.
- The reason for accepting doubts is shown only in the report, and who gave it isn't stored.
- A voyage that was closed before a doubt was looked for stays closed, and that warning's reason is
  null. So is the reason of `bias_raises_payment` and `earlier_voyage_open`.
- The database hasn't checked the totals of voyages that were closed before it began to. To check
  them, run `update voyage set is_closed = true where is_closed`, which fails if any is wrong.

### Bias
- A voyage is earlier only if it started on an earlier day. Among earlier voyages of the same day,
  the one entered last counts as the latest.
- The bias applies to residue too, and the stages are those after it.
- A doubt doesn't keep a voyage out of her vessel's history.
- A voyage that's marked unreliable still has a report of its own, with the same figures.
- An earlier voyage that was never closed brings `earlier_voyage_open` too.

### Shares and what's payable
- When a difference is shared, odd liters go to the largest remainders, and in a tie to the receiver
  who is listed first. A gain is shared as a loss of the same size would be. A receiver who shares
  in a difference has a weight of at least one liter.
- Oil that a receiver leaves aboard is their shortage under `other_receivers`, even if it's then
  lost at sea or stays as residue. That's listed at the call of their last delivery.
- The allowance is rounded up to a whole liter. One receiver's gain isn't set against another's
  shortage.
- A gain at one stage that counts is set against a loss at another, and likewise among the stages
  that are excluded. So `excluded_liters` can be negative.

### Claims
- A claim is for at least 1 liter. Its `received_on` isn't compared with the voyage's dates, or with
  today's.
- A claim's body is checked before its id. Next, an unknown receiver gets 422 `unknown_receiver`,
  and then a taken reference gets 409 `reference_taken`.
- New terms that would drop or rename a receiver get 409 `receiver_has_claim`, until all of their
  claims are void. A rejected claim is `settled`, so it still holds its receiver and its reference.
- An offer holds nothing back. Each of a receiver's open claims is offered from the same balance.
- Claims and payments go by the receiver's name, so they stay with it if the bills are changed or
  reordered. One voyage's overpayment isn't set against another's balance.
- A settlement records who made it and when, and keeps its reason even if none was needed.
- A void claim's settlement and kept report can still be read. Voiding it again gets 409
  `claim_void`, and asking for the report of a claim that was never settled gets 409 `not_settled`.
