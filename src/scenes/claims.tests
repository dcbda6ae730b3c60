// Entering, listing and voiding claims. settling.tests goes on to paying them.
import json
import /src/main { with_old_rows, with_server }
import /src/rules/contract { Parcel }
import /src/rules/samples { parcel }
import ./helpers/races { stagger }
import ./helpers/replies { expect_refusal, ids, payable_paid_balance }
import ./helpers/requests {
  SentClaim, SentTerms, add_claim, add_voyage, admin, because, discharge, enter, pay, sail, set_up,
}
import ./helpers/rows { closed_voyage, with_complete_voyage }
import ./helpers/sample_voyages { short_delivery }

with main

test "a claim is entered on an open or a closed voyage, and shows what was entered" {
  is_closed = each(false, true)
  with_server(() => {
    (desk, _) = set_up()
    voyage = enter(desk, SentTerms {}, short_delivery())
    if is_closed { expect desk.post("{voyage}/close", "").status() == 204 }

    offer = if is_closed { "15000" } else { "null" }
    expect desk.get(add_claim(desk, voyage)).body
      == `{"id":1,"voyage_id":1,"receiver":"Acme","reference":"C1","received_on":"2027-03-01",`
        + `"claimed_liters":20000,"status":"open","settlement":null,"void_because":null,"offer_liters":`
        + offer
        + "}"
    expect desk.get("/claims/9").status() == 404
    expect desk.post("/voyages/9/claims", json.encode(SentClaim {})).status() == 404
  })
}

test "a claim needs a good body, and a receiver who has a parcel" {
  with_server(() => {
    (desk, _) = set_up()
    voyage = "/voyages/{add_voyage(desk)}"
    for sent in [
      SentClaim { receiver: "" },
      SentClaim { reference: " " },
      SentClaim { reference: "é".repeat(101) },
      SentClaim { reference: "a\0b" },
      SentClaim { received_on: "2027-02-30" },
      SentClaim { claimed_liters: 0 },
      SentClaim { claimed_liters: 1_000_000_001 },
    ] {
      expect desk.post("{voyage}/claims", json.encode(sent)).status() == 400
    }

    _ = add_claim(desk, voyage, SentClaim { claimed_liters: 1, received_on: "9999-12-31" })
    _ = add_claim(desk, voyage, SentClaim {
      reference: "é".repeat(100),
      claimed_liters: 1_000_000_000,
    })

    stranger = json.encode(SentClaim { receiver: "acme" })
    expect_refusal(desk.post("{voyage}/claims", stranger), 422, "unknown_receiver")
  })
}

test "a claim's body is checked before its voyage is looked for" {
  with_server(() => {
    for (claimed_liters, status) in [(0, 400), (1, 404)] {
      body = json.encode(SentClaim { claimed_liters })
      expect admin().post("/voyages/9/claims", body).status() == status
    }
  })
}

test "a reference is taken for the whole voyage and no other, until its claim is void" {
  with_server(() => {
    (desk, _) = set_up()
    terms = SentTerms { parcels: [parcel("Acme", 9), parcel("Borealis", 9)] }
    voyage = "/voyages/{add_voyage(desk, terms)}"
    first = add_claim(desk, voyage)
    for receiver in ["Acme", "Borealis"] {
      again = desk.post("{voyage}/claims", json.encode(SentClaim { receiver }))
      expect_refusal(again, 409, "reference_taken")
    }

    _ = add_claim(desk, "/voyages/{add_voyage(desk, SentTerms { reference: "V2" })}")
    expect desk.post("{first}/void", because("Withdrawn")).status() == 204
    expect add_claim(desk, voyage) != first
  })
}

test "a claim is voided once, with a reason" {
  with_server(() => {
    (desk, _) = set_up()
    path = add_claim(desk, "/voyages/{add_voyage(desk)}")
    for body in ["", `{}`, because(" "), because("é".repeat(2_001))] {
      expect desk.post("{path}/void", body).status() == 400
    }

    expect desk.post("/claims/9/void", because("Withdrawn")).status() == 404
    expect desk.post("{path}/void", because("Withdrawn")).status() == 204
    expect_refusal(desk.post("{path}/void", because("Again")), 409, "claim_void")

    shown = desk.get(path)
    expect shown.text_at("status") == "void" and shown.text_at("void_because") == "Withdrawn"
  })
}

test "new terms can't drop or rename a receiver until all of their claims are void" {
  others: List<Parcel> = each([parcel("Acme", 9)], [parcel("Acme", 9), parcel("borealis", 9)])
  with_server(() => {
    (desk, _) = set_up()
    terms = SentTerms { parcels: [parcel("Acme", 9), parcel("Borealis", 9)] }
    voyage = "/voyages/{add_voyage(desk, terms)}"
    paths = ["C1", "C2"].map(reference => add_claim(desk, voyage, SentClaim {
      receiver: "Borealis",
      reference,
    }))

    // Neither a receiver who's kept nor another voyage's claim is in the way.
    _ = add_claim(desk, voyage, SentClaim { reference: "C3" })
    other_voyage = "/voyages/{add_voyage(desk, SentTerms { ..terms, reference: "V2" })}"
    _ = add_claim(desk, other_voyage, SentClaim { receiver: "Borealis" })

    before = desk.get(voyage).body
    without = json.encode(SentTerms { started_on: "2027-02-03", parcels: others })
    for path in paths {
      expect_refusal(desk.put(voyage, without), 409, "receiver_has_claim")
      expect desk.get(voyage).body == before
      expect desk.post("{path}/void", because("Withdrawn")).status() == 204
    }

    expect desk.put(voyage, without).status() == 204
    expect desk.get(paths[0]).text_at("receiver") == "Borealis"
  })
}

test "claims are listed in order of id, a page at a time, without their offers" {
  with_server(() => {
    (desk, _) = set_up()
    first = sail(desk, SentTerms {}, short_delivery())
    second = "/voyages/{add_voyage(desk, SentTerms { reference: "V2" })}"
    for (voyage, reference) in [(first, "Z"), (second, "Y"), (first, "X"), (first, "W")] {
      _ = add_claim(desk, voyage, SentClaim { reference })
    }

    expect desk.post("/claims/1/void", because("Withdrawn")).status() == 204
    expect desk.get("/claims/1").json_at("offer_liters") == "null"

    listed = desk.get("/claims")
    expect ids(listed) == [1, 2, 3, 4]
    expect listed.json_at("items.2")
      == desk.get("/claims/3").body.replace(`,"offer_liters":15000`, "")
    expect ids(desk.get("/claims?status=void")) == [1]
    expect ids(desk.get("/claims?voyage_id=9")) == []

    query = "/claims?status=open&voyage_id=1&limit=1"
    page = desk.get(query)
    expect ids(page) == [3] and ids(desk.get("{query}&after={page.text_at("next")}")) == [4]
  })
}

test "claims staff see claims of each status, and a surveyor sees none" {
  with_server(() => {
    (desk, surveyor) = set_up()
    voyage = sail(desk, SentTerms {}, short_delivery())
    unclaimed = (surveyor.get(voyage).body, surveyor.get("/voyages").body)
    for reference in ["C1", "C2", "C3"] { _ = add_claim(desk, voyage, SentClaim { reference }) }
    expect pay(desk, "/claims/1", 15_000).status() == 204
    expect desk.post("/claims/2/void", because("Withdrawn")).status() == 204

    listed = desk.get("/claims?voyage_id=1")
    expect ids(listed) == [1, 2, 3] and listed.int_at("items.0.settlement.paid_liters") == 15_000
    expect ids(desk.get("/claims?voyage_id=1&status=open")) == [3]
    expect ids(desk.get("/claims?status=settled")) == [1]
    expect desk.get("/claims?status=paid").status() == 400
    for id in [2, 3] {
      expect_refusal(desk.get("/claims/{id}/report"), 409, "not_settled")
    }

    for refusal in [
      surveyor.post("{voyage}/claims", json.encode(SentClaim { reference: "C4" })),
      surveyor.get("/claims"),
      surveyor.get("/claims/1"),
      surveyor.get("/claims/9"),
      surveyor.get("/claims/1/report"),
      pay(surveyor, "/claims/3", 0),
      surveyor.post("/claims/3/void", because("Withdrawn")),
    ] {
      expect refusal.status() == 403
    }

    expect (surveyor.get(voyage).body, surveyor.get("/voyages").body) == unclaimed
  })
}

test "a voyage that was closed before claims were recorded has nothing paid" {
  inserts = closed_voyage(last_call: discharge(shore: 980_000))
  with_old_rows(lacking: "create table claim", inserts, () => {
    expect admin().get(add_claim(admin(), "/voyages/1")).int_at("offer_liters") == 15_000
    expect payable_paid_balance(admin().get("/voyages/1/report")) == (15_000, 0, 15_000)
  })
}

test "of a claim and new terms that drop its receiver, or two claims with one reference, one is refused" {
  (is_terms, trips) = (each(true, false), each(-18..18))
  with_complete_voyage(() => {
    (replies, _) = stagger(trips, i => {
      if i == 1 and is_terms {
        return admin()
          .put("/voyages/1", json.encode(SentTerms { parcels: [parcel("Borealis", 9)] }))
      }

      admin().post("/voyages/1/claims", json.encode(SentClaim {}))
    })

    outcomes = replies.map(reply => if reply.status() is 201 | 204 {
      "saved"
    } else {
      reply.text_at("code")
    })

    if is_terms {
      expect outcomes == ["saved", "receiver_has_claim"]
        or outcomes == ["unknown_receiver", "saved"]
    } else {
      expect outcomes.sorted() == ["reference_taken", "saved"]
    }

    expect ids(admin().get("/claims")).size == if outcomes[0] == "unknown_receiver" { 0 } else { 1 }
  })
}
