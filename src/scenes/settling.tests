// Offers, payments and kept reports, by example. ledger.tests checks them against a plain list.
import json
import server/scenarios { kill, start, wait }
import /src/main { with_server }
import /src/rules/samples { gauged, parcel }
import ./helpers/replies { evidence_ids, expect_refusal, payable_paid_balance }
import ./helpers/requests {
  SentClaim, SentTerms, add_claim, admin, because, close_without_doubt, discharge, enter, loading,
  pay, sail, set_up,
}
import ./helpers/sample_voyages { enter_shared_cargo, sail_five, short_delivery }

with main

test "a claim is settled once, up to its offer, and keeps the report as it stood" {
  with_server(() => {
    (desk, _) = set_up()
    voyage = enter(desk, SentTerms {}, short_delivery())
    path = add_claim(desk, voyage)
    expect desk.get(path).json_at("offer_liters") == "null"
    expect_refusal(pay(desk, path, each(15_000, 99_000)), 409, "voyage_open")

    expect desk.post("{voyage}/close", "").status() == 204
    expect desk.get(path).int_at("offer_liters") == 15_000
    for refusal in [pay(desk, path, 15_001), pay(desk, path, 15_001, "Goodwill")] {
      expect_refusal(refusal, 422, "above_offer")
      expect refusal.text_at("error") == "the payment is above the offer of 15000 liters"
    }

    expect_refusal(pay(desk, path, 14_999), 422, "reason_needed")
    before = desk.get("{voyage}/report")
    expect pay(desk, path, 15_000).status() == 204

    shown = desk.get(path)
    expect shown.text_at("status") == "settled" and shown.json_at("offer_liters") == "null"
    expect shown.int_at("settlement.paid_liters") == 15_000
    expect shown.json_at("settlement.reason") == "null"
    expect payable_paid_balance(desk.get("{voyage}/report")) == (15_000, 15_000, 0)

    kept = desk.get("{path}/report")
    expect payable_paid_balance(kept) == (15_000, 0, 15_000) and kept.body == before.body
    expect kept.header("content-type") == before.header("content-type")

    expect_refusal(pay(desk, path, 15_000), 409, "claim_not_open")
    expect desk.post("{voyage}/reopen", "").status() == 204
    expect_refusal(pay(desk, path, 15_000), 409, "claim_not_open")
  })
}

test "a payment needs a good body, and a known claim" {
  with_server(() => {
    (desk, _) = set_up()
    path = add_claim(desk, sail(desk, SentTerms {}, short_delivery()))
    for body in ["", `{}`, `{"paid_liters":-1}`, `{"paid_liters":0.5}`, `{"paid_liters":null}`] {
      expect desk.post("{path}/settle", body).status() == 400
    }

    for reason in ["", " ", "é".repeat(2_001), "a\0b"] {
      expect pay(desk, path, 15_000, reason).status() == 400
    }

    expect_refusal(pay(desk, path, Int.max_value()), 422, "above_offer")
    expect pay(desk, "/claims/9", 0).status() == 404
    expect desk.get("/claims/9/report").status() == 404
    expect desk.post("{path}/settle", `{"paid_liters":15000,"reason":null}`).status() == 204
  })
}

test "a receiver's claims share one balance" {
  with_server(() => {
    (desk, _) = set_up()
    voyage = sail(desk, SentTerms {}, short_delivery())
    first = add_claim(desk, voyage, SentClaim { claimed_liters: 10_000 })
    second = add_claim(desk, voyage, SentClaim { reference: "C2", claimed_liters: 10_000 })
    for path in [first, second] { expect desk.get(path).int_at("offer_liters") == 10_000 }

    expect pay(desk, first, 10_000).status() == 204
    expect desk.get(second).int_at("offer_liters") == 5_000
    expect pay(desk, second, 5_000).status() == 204

    third = add_claim(desk, voyage, SentClaim { reference: "C3" })
    expect desk.get(third).int_at("offer_liters") == 0
    expect pay(desk, third, 0).status() == 204
    expect desk.get(third).text_at("status") == "settled"
  })
}

test "a warning calls for a reason, and stays in the kept report" {
  with_server(() => {
    (desk, _) = set_up()
    voyage = sail(desk, SentTerms {}, short_delivery())
    expect desk.put("{voyage}/unreliable", because("Heavy swell")).status() == 204
    path = add_claim(admin(), voyage)
    expect_refusal(pay(desk, path, 15_000), 422, "reason_needed")
    expect pay(desk, path, 15_000, " ").status() == 400

    wait(1h)
    expect pay(desk, path, 15_000, "Shore figures agreed").status() == 204
    shown = desk.get(path)
    expect shown.text_at("settlement.reason") == "Shore figures agreed"
    expect shown.int_at("settlement.settled_by") == 2
    expect shown.text_at("settlement.settled_at").starts_with("2027-03-01T10:00:")

    expect desk.delete("{voyage}/unreliable").status() == 204
    expect desk.get("{voyage}/report").json_at("warnings") == "[]"
    expect desk.get("{path}/report").json_at("warnings")
      == `[{"code":"unreliable","reason":"Heavy swell"}]`
  })
}

test "a correction moves the balance, and not what was paid or the kept report" {
  with_server(() => {
    (desk, _) = set_up()
    voyage = sail(desk, SentTerms {}, short_delivery())
    first = add_claim(desk, voyage)
    expect pay(desk, first, 15_000).status() == 204
    (settled, kept) = (desk.get(first), desk.get("{first}/report"))
    expect kept.int_at("receivers.0.figures.received_liters") == 980_000

    second = add_claim(desk, voyage, SentClaim { reference: "C2", claimed_liters: 30_000 })
    for (received, figures, offer) in [
      (990_000, (5_000, 15_000, -10_000), 0),
      (970_000, (25_000, 15_000, 10_000), 10_000),
    ] {
      expect desk.post("{voyage}/reopen", "").status() == 204
      expect desk.put("{voyage}/calls/2", discharge(shore: received)).status() == 204
      expect desk.get("{first}/report").body == kept.body

      expect desk.post("{voyage}/close", "").status() == 204
      expect payable_paid_balance(desk.get("{voyage}/report")) == figures
      expect desk.get(second).int_at("offer_liters") == offer
      expect desk.get("{first}/report").body == kept.body and desk.get(first).body == settled.body
    }
  })
}

test "a kept report has the bias that it had, whatever happens to the vessel's history" {
  with_server(() => {
    (desk, _) = set_up()
    sail_five(desk, ship: 1_002_000)
    voyage = sail(desk, SentTerms {}, [
      loading(ship: 1_002_000),
      discharge(ship: 1_002_000, shore: 980_000),
    ])
    path = add_claim(desk, voyage)
    expect pay(desk, path, 15_000).status() == 204
    expect desk.put("/voyages/3/unreliable", because("Heavy swell")).status() == 204

    kill()
    start([])
    current = desk.get("{voyage}/report")
    expect current.json_at("bias.factor") == "null"
    expect current.json_at("overall.stages") == `{"loading":-2000,"at_sea":0,"discharge":22000}`

    kept = desk.get("{path}/report")
    expect kept.json_at("bias.factor") == "1.0020"
    expect evidence_ids(kept, "bias.evidence") == [5, 4, 3, 2, 1]
    expect kept.json_at("overall.stages") == `{"loading":0,"at_sea":0,"discharge":20000}`
  })
}

test "a payment stays with its receiver when the terms change" {
  with_server(() => {
    (desk, _) = set_up()
    voyage = enter_shared_cargo(desk, [gauged("T1", 0, 980_000)], [gauged("T2", 0, 990_000)])
    expect close_without_doubt(desk, voyage) == [15_000, 5_000]
    expect pay(desk, add_claim(desk, voyage), 15_000).status() == 204
    second = add_claim(desk, voyage, SentClaim {
      receiver: "Borealis",
      reference: "C2",
      claimed_liters: 10_000,
    })

    expect desk.get(second).int_at("offer_liters") == 5_000
    stranger = json.encode(SentClaim { receiver: "Cygnus", reference: "C3" })
    expect_refusal(desk.post("{voyage}/claims", stranger), 422, "unknown_receiver")

    expect desk.post("{voyage}/reopen", "").status() == 204
    before = desk.get(voyage).body
    (acme, borealis, cygnus) =
      (parcel("Acme", 1_000_000), parcel("Borealis", 1_000_000), parcel("Cygnus", 1_000_000))
    for terms in [
      SentTerms { parcels: [acme, cygnus] },
      SentTerms { parcels: [cygnus, borealis] },
    ] {
      expect_refusal(desk.put(voyage, json.encode(terms)), 409, "receiver_has_claim")
      expect desk.get(voyage).body == before
    }

    expect desk.put(voyage, json.encode(SentTerms { parcels: [borealis, acme] })).status() == 204
    expect desk.post("{voyage}/close", "").status() == 204
    report = desk.get("{voyage}/report")
    expect payable_paid_balance(report, 0) == (5_000, 0, 5_000)
      and payable_paid_balance(report, 1) == (15_000, 15_000, 0)
    expect desk.get(second).int_at("offer_liters") == 5_000
  })
}

test "a rejected claim is settled, and keeps its reference and its receiver until it's void" {
  with_server(() => {
    (desk, _) = set_up()
    voyage = sail(desk, SentTerms {}, short_delivery())
    path = add_claim(desk, voyage)
    expect pay(desk, path, 0, "Too late").status() == 204
    expect desk.get(path).text_at("status") == "settled"
    expect payable_paid_balance(desk.get("{voyage}/report")) == (15_000, 0, 15_000)
    expect_refusal(desk.post("{voyage}/claims", json.encode(SentClaim {})), 409, "reference_taken")

    expect desk.post("{voyage}/reopen", "").status() == 204
    terms = json.encode(SentTerms { parcels: [parcel("Borealis", 1_000_000)] })
    expect_refusal(desk.put(voyage, terms), 409, "receiver_has_claim")
    expect desk.post("{path}/void", because("Withdrawn")).status() == 204
    expect desk.put(voyage, terms).status() == 204
  })
}

test "a voided payment no longer counts, and its settlement can still be read" {
  with_server(() => {
    (desk, _) = set_up()
    voyage = sail(desk, SentTerms {}, short_delivery())
    path = add_claim(desk, voyage)
    expect pay(desk, path, 1_500, "Agreed").status() == 204
    (settled, kept) = (desk.get(path), desk.get("{path}/report"))
    expect_refusal(desk.post("{voyage}/claims", json.encode(SentClaim {})), 409, "reference_taken")

    expect desk.post("{path}/void", because("Wrong amount")).status() == 204
    expect payable_paid_balance(desk.get("{voyage}/report")) == (15_000, 0, 15_000)
    voided = desk.get(path)
    expect voided.text_at("void_because") == "Wrong amount"
    expect voided.int_at("settlement.paid_liters") == 1_500
    expect voided.json_at("settlement") == settled.json_at("settlement")
    expect payable_paid_balance(kept) == (15_000, 0, 15_000)
      and desk.get("{path}/report").body == kept.body

    expect_refusal(pay(desk, path, 15_000), 409, "claim_not_open")
    expect_refusal(desk.post("{path}/void", because("Again")), 409, "claim_void")
    expect desk.get(add_claim(desk, voyage)).int_at("offer_liters") == 15_000
  })
}

test "one voyage's payment isn't set against the receiver's balance on another" {
  with_server(() => {
    (desk, _) = set_up()
    for reference in ["V1", "V2"] {
      voyage = sail(desk, SentTerms { reference }, short_delivery())
      expect pay(desk, add_claim(desk, voyage), 15_000).status() == 204
      expect payable_paid_balance(desk.get("{voyage}/report")) == (15_000, 15_000, 0)
    }
  })
}
