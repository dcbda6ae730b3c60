# Notes

## Open questions about the spec
- **What counts as "loaded" for one receiver?** We take the shore readings at the load ports, and
  share them in proportion to the bills of lading. Payment starts from the smaller of that share and
  the bill, so nobody is paid for oil that was never loaded, or that their bill doesn't cover.
- **Does the stage affect payment?** Not here. A receiver's whole shortage is set against the
  allowance, even if it arose at loading or the oil went to another receiver.
- **How much history is too little?** Fewer than five qualifying voyages, as is usual for the
  trade's "vessel experience factor".
- **Should a report be frozen once a claim is settled?** It isn't. Each is worked out when it's asked
  for, so marking a voyage unreliable also changes the reports of later voyages. That can move a
  shortage between stages, but doesn't change what's payable.
- **Is the figure in liters or money?** Liters. The spec gives no prices.
- **Can a voyage carry several grades?** No. It has one commingled cargo and one correction table,
  and all of its loading comes before its first discharge.

## Rules that must always hold
1. The differences at loading, at sea and at discharge add up exactly to the overall difference, in
   whole liters, for the voyage and for each receiver.
2. No liter is counted twice or dropped: the receivers' figures add up to the voyage's.
3. A voyage that's marked unreliable never influences a vessel's bias.
4. With too little history, the ship's readings aren't corrected for bias.
5. Only loss beyond the contract's allowance is recommended for payment.
6. No figure rests on a guess. A temperature outside the table is refused, an incomplete voyage has
   no report, and a closed voyage's readings can't change until it's reopened.
7. A surveyor can't change a contract, a table or a voyage's standing, or see a report.
