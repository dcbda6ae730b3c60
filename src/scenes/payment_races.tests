// A payment that arrives together with another request, or is sent again.
import json
import sql
import tasks
import server/scenarios { Reply }
import /src/main { with_rows }
import /src/rules/gauging { Liters }
import /src/rules/samples { gauged }
import ./helpers/races { stagger }
import ./helpers/replies { expect_refusal, payable_paid_balance }
import ./helpers/requests { SentTerms, admin, because, discharge, discharge_into, loading, pay, to }
import ./helpers/rows { closed_voyage, complete_voyage, insert_claim, set_closed }

with main

// ## Against another payment

// Starts with 15,000 liters payable on voyage 1, and with claims 1 and 2 open for 10,000 each.
fn with_two_claims(scene: fn()) {
  open_claims = [insert_claim(10_000, "C1"), insert_claim(10_000, "C2")]
  with_rows(closed_voyage(discharge(shore: 980_000)) + open_claims, scene)
}

fn expect_one_payment(replies: [Reply], code: Str) {
  expect replies.count(reply => reply.status() == 204) == 1
  expect replies.count(reply => reply.status() != 204 and reply.text_at("code") == code) == 1
  expect payable_paid_balance(admin().get("/voyages/1/report")) == (15_000, 10_000, 5_000)
}

test "of two payments that together are above what's payable, one is refused" {
  with_two_claims(() => {
    replies =
      simulate(only: [], () => tasks.map_index(2, i => pay(admin(), "/claims/{i + 1}", 10_000)))
    expect_one_payment(replies, "above_offer")
    expect replies.any(reply => reply.status() == 422)
  })
}

test "a payment may start between any two statements of another, on the same claim or not" {
  ((other, code), trips) = (each((1, "claim_not_open"), (2, "above_offer")), each(0..34))
  with_two_claims(() => {
    (replies, _) =
      stagger(trips, i => pay(admin(), "/claims/{if i == 0 { 1 } else { other }}", 10_000))
    expect_one_payment(replies, code)
  })
}

test "a retry of a payment is answered as the first try was, even if a reply is lost" {
  with_two_claims(() => {
    desk = admin().with_header("idempotency-key", "k")
    _ = simulate(only: [:lost_reply], () => pay(desk, "/claims/1", 10_000))
    expect pay(desk, "/claims/1", 10_000).status() == 204
    expect payable_paid_balance(admin().get("/voyages/1/report")) == (15_000, 10_000, 5_000)
  })
}

// ## Against a change to the voyage or the claim

// What a payment gets if it comes just after each of these.
table Obstacle | code: Str {
  reopen       | "voyage_open"
  mark         | "reason_needed"
  void         | "claim_not_open"
}

fn Obstacle.send(self) -> Reply {
  match self {
    :reopen => admin().post("/voyages/1/reopen", "")
    :mark => admin().put("/voyages/1/unreliable", because("Heavy swell"))
    :void => admin().post("/claims/1/void", because("Withdrawn"))
  }
}

test "a payment is refused once a reopening, a mark or a voiding has been answered" {
  (obstacle, trips) = (each(Obstacle.all), each(-34..10))
  with_two_claims(() => {
    before = admin().get("/voyages/1/report")
    (replies, lead) =
      stagger(trips, i => if i == 0 { pay(admin(), "/claims/1", 10_000) } else { obstacle.send() })
    expect replies[1].status() == 204

    kept = admin().get("/claims/1/report")
    if replies[0].status() == 204 {
      // The other waits for the payment's commit, so both replies may be on the same trip back.
      expect lead < 10ms and kept.body == before.body
    } else {
      expect replies[0].text_at("code") == obstacle.code and kept.text_at("code") == "not_settled"
    }

    // At each end, one has finished before the other starts.
    if trips is -34 | 9 { expect (replies[0].status() == 204) == (trips < 0) }
  })
}

// ## Against a change to the vessel's bias

// Each of these changes the bias of voyage 1, by way of voyage 2. A payment of the offer from
// before it, with a reason if there was a warning, gets `code` if it comes just after.
table HistoryChange | offer: Int | was_warned: Bool | code: Str {
  mark              | 15_000     | true             | "above_offer"
  reopen            | 15_000     | true             | "above_offer"
  unmark            | 13_000     | false            | "reason_needed"
  close             | 13_000     | true             | "above_offer"
}

fn HistoryChange.send(self) -> Reply {
  match self {
    :mark => admin().put("/voyages/2/unreliable", because("Heavy swell"))
    :reopen => admin().post("/voyages/2/reopen", "")
    :unmark => admin().delete("/voyages/2/unreliable")
    :close => admin().post("/voyages/2/close", "")
  }
}

// Starts with claim 1 open on voyage 1, which excludes loading, and on which the ship reads 0.2%
// low. On each of five earlier voyages she took `earlier` liters, of the shore's 1,000,000.
fn with_biased_claim(earlier: Liters, scene: fn()) {
  inserts: List<Sql> = [
    "update port_call set survey = {loading(ship: 998_000)}::text::jsonb where number = 1",
    """
      insert into voyage (vessel_id, reference, started_on, table_id)
      select 1, 'E' || n, '2027-01-01', 1 from generate_series(1, 5) as n
      """,
    "insert into parcel select id, 0, 'Acme', 1000000, 0.5 from voyage where id > 1",
    """
      insert into port_call select id, number, survey, 1, now() from voyage, port_call where id > 1
      """,
    "update parcel set excluded_stages = array['loading'] where voyage_id = 1",
    """
      update port_call set survey = {loading(ship: earlier)}::text::jsonb
      where number = 1 and voyage_id > 1
      """,
    set_closed(ship: 998_000),
    insert_claim(20_000),
  ]
  close_earlier = List.filled_by(5, i => set_closed(ship: earlier, id: i + 2))
  voyage = complete_voyage(discharge(ship: 998_000, shore: 980_000))
  with_rows(voyage + inserts + close_earlier, scene)
}

test "a payment isn't made on the old bias once a change to the vessel's history has been answered" {
  (change, trips) = (each(HistoryChange.all), each(-36..26))

  // A payment with a reason is refused only if the offer falls, so the closing has to lower it.
  with_biased_claim(if change == :close { 1_002_000 } else { 998_000 }, () => {
    if change == :unmark { expect HistoryChange.mark.send().status() == 204 }
    if change == :close { expect HistoryChange.reopen.send().status() == 204 }
    before = admin().get("/voyages/1/report")

    (replies, lead) = stagger(trips, i => if i == 0 {
      pay(admin(), "/claims/1", change.offer, if change.was_warned { "Agreed" } else { none })
    } else {
      change.send()
    })

    expect replies[1].status() == 204

    kept = admin().get("/claims/1/report")
    if replies[0].status() == 204 {
      expect lead < 10ms and kept.body == before.body
    } else {
      expect replies[0].text_at("code") == change.code and kept.text_at("code") == "not_settled"
    }

    // At each end, one has finished before the other starts.
    if trips is -36 | 25 { expect (replies[0].status() == 204) == (trips < 0) }
  })
}

// ## Against an earlier voyage that becomes open

// Each of these gives voyage 1's vessel an earlier voyage that's open, and not marked.
type Opening = add | move_earlier | unmark

// Starts with claim 1 open for Acme, who excludes nothing. Borealis, on the same voyage, does.
fn Opening.with_scene(self, scene: fn()) {
  started_on = if self == :unmark { "2027-01-01" } else { "2027-03-01" }
  deliveries = discharge_into(1_000_000, 0, [
    to("Acme", [gauged("T1", 0, 980_000)]),
    to("Borealis", [gauged("T2", 0, 9)]),
  ])
  inserts: List<Sql> = [
    "insert into parcel values (1, 1, 'Borealis', 9, 0.5, array['loading'])",
    set_closed(),
    """
      insert into voyage (vessel_id, reference, started_on, table_id, unreliable_because)
      values (1, 'V2', {started_on}::text::date, 1, case when {self == :unmark} then 'Swell' end)
      """,
    insert_claim(10_000),
  ]
  with_rows(complete_voyage(deliveries) + inserts, scene)
}

fn Opening.send(self) -> Reply {
  terms = json.encode(SentTerms { reference: "E1", started_on: "2027-01-01" })
  match self {
    :add => admin().post("/voyages", terms)
    :move_earlier => admin().put("/voyages/2", terms)
    :unmark => admin().delete("/voyages/2/unreliable")
  }
}

test "no receiver is paid without a reason once an earlier voyage is known to be open" {
  (opening, trips) = (each(Opening.all), each(-38..20))
  opening.with_scene(() => {
    (replies, lead) =
      stagger(trips, i => if i == 0 { pay(admin(), "/claims/1", 10_000) } else { opening.send() })
    expect replies[1].status() == if opening == :add { 201 } else { 204 }

    if replies[0].status() == 204 {
      expect lead < 10ms and admin().get("/claims/1/report").json_at("warnings") == "[]"
    } else {
      expect_refusal(replies[0], 422, "reason_needed")
    }

    // At each end, one has finished before the other starts.
    if trips is -38 | 19 { expect (replies[0].status() == 204) == (trips < 0) }
  })
}
