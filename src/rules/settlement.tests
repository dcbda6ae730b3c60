import ./bias { Bias }
import ./completion
import ./report { Paid }
import ./samples { crude, numbered, one_tank, parcel }
import ./survey { Delivery, Discharge, Loading, Survey }

// 15,000 liters are payable to Acme, and 5,000 to Borealis.
fn report_after(paid: [Paid]) -> Report {
  loading = Survey.loading(Loading {
    port: "Sullom Voe",
    ship: one_tank(0, 2_000_000),
    shore: one_tank(2_000_000, 0),
  })

  discharge = Survey.discharge(Discharge {
    port: "Rotterdam",
    ship: one_tank(2_000_000, 0),
    deliveries: [
      Delivery { receiver: "Acme", shore: one_tank(0, 980_000) },
      Delivery { receiver: "Borealis", shore: one_tank(0, 990_000) },
    ],
  })

  surveys = numbered([loading, discharge])
  parcels = [parcel("Acme", 1_000_000), parcel("Borealis", 1_000_000)]
  Report(completion.check_voyage(surveys, crude, parcels), Bias {}, paid)
}

test "the offer is the lesser of the claim and the receiver's own balance, and never below zero" {
  (claimed, paid, offer) = each(
    (14_999, 0, 14_999),
    (15_000, 0, 15_000),
    (15_001, 0, 15_000),
    (10_000, 10_000, 5_000),
    (1, 15_000, 0),
    (1, 15_001, 0),
  )
  figures = report_after([Paid { receiver: "Acme", liters: paid }])
  expect offer_liters(claimed, recommendation_for("Acme", figures)) == offer
  expect offer_liters(10_000, recommendation_for("Borealis", figures)) == 5_000
}

test "a claim of an overpaid receiver can still be rejected, with a reason if there's a warning" {
  own = recommendation_for("Acme", report_after([Paid { receiver: "Acme", liters: 25_000 }]))
  warned = [Warning { code: "cargo_left_aboard", reason: none }]
  check_payment(Payment { paid_liters: 0 }, 9, own, warnings: [])
  check_payment(Payment { paid_liters: 0, reason: "Paid already" }, 9, own, warned)
  expect check_payment(Payment { paid_liters: 0 }, 9, own, warned) fails :reason_needed
  expect check_payment(Payment { paid_liters: 1 }, 9, own, warned) fails :above_offer(0)
}
