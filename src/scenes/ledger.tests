// Drawn histories of claims and payments, against a plain list.
import json
import server/scenarios { TestClient }
import /src/main { with_server }
import /src/rules/samples { gauged, parcel }
import ./helpers/replies { expect_refusal, payable_paid_balance }
import ./helpers/requests {
  SentClaim, SentTerms, add_claim, because, discharge_into, loading, pay, sail, set_up, to,
}
import ./helpers/sample_voyages { Receiver }

with main

// Both receivers have a bill of 1,000,000, and quantities are in thousands so that they often tie.
type Thousands = Int where 0 <= it <= 20

// A claim is picked by its place in the list, and a payment is so many liters above the offer.
type ClaimStep =
  | enter(Receiver, reference: Reference, claimed: Thousands)
  | settle(pick: u8, beyond_offer: Nearby, has_reason: Bool)
  | void(pick: u8)
  | correct(Receiver, lost: Thousands)
  | reorder
  | exclude_or_include(Receiver)
  | close_or_reopen
  | mark_or_unmark

type Reference = Int where 1 <= it <= 4
type Nearby = Int where -1 <= it <= 1
type ClaimSteps = List<ClaimStep> where it.size <= 14

data Claimed {
  path: Text,
  receiver: Receiver,
  reference: Text,
  liters: Int,
  is_void: Bool = false,
  paid: Int? = none,
  kept: Text? = none,
}

data Ledger {
  claims: List<Claimed> = [],
  lost: [Int; 2] = [20_000, 10_000],
  is_excluded: [Bool; 2] = [false, false],  // All of the loss is at discharge.
  order: List<Receiver> = [:acme, :borealis],
  is_closed: Bool = true,
  is_marked: Bool = false,
}

fn Ledger.terms(self) -> SentTerms {
  parcels = @order.map(receiver => {
    parcel(receiver.name, 1_000_000, if @is_excluded[Int(receiver)] { [:discharge] } else { [] })
  })

  SentTerms { parcels }
}

fn Ledger.discharge(self) -> Text {
  discharge_into(2_000_000, 0, Receiver.all.map(receiver => {
    to(receiver.name, [gauged(receiver.name, 0, 1_000_000 - @lost[Int(receiver)])])
  }))
}

fn Ledger.payable_paid_balance(self, receiver: Receiver) -> (Int, Int, Int) {
  due = if @is_excluded[Int(receiver)] { 0 } else { max(@lost[Int(receiver)] - 5_000, 0) }
  paid = @claims
    .filter(item => item.receiver == receiver and not item.is_void)
    .sum(item => item.paid else 0)
  (due, paid, due - paid)
}

fn Ledger.offer(self, item: Claimed) -> Int? {
  if item.is_void or item.paid is not none or not @is_closed { return none }
  max(min(item.liters, @payable_paid_balance(item.receiver).2), 0)
}

fn Ledger.enter(edit self, desk: TestClient, receiver: Receiver, reference: Text, liters: Int) {
  sent = SentClaim { receiver: receiver.name, reference, claimed_liters: liters }
  if @claims.any(item => item.reference == reference and not item.is_void) {
    return expect_refusal(desk.post("/voyages/1/claims", json.encode(sent)), 409, "reference_taken")
  }

  @claims.push(Claimed { path: add_claim(desk, "/voyages/1", sent), receiver, reference, liters })
}

fn Ledger.settle(edit self, desk: TestClient, at: Int, beyond_offer: Int, reason: Str?) {
  item = @claims[at]
  offer = @offer(item) else 0
  liters = max(offer + beyond_offer, 0)
  before = desk.get("/voyages/1/report")
  reply = pay(desk, item.path, liters, reason)

  if item.is_void or item.paid is not none { return expect_refusal(reply, 409, "claim_not_open") }
  if not @is_closed { return expect_refusal(reply, 409, "voyage_open") }
  if liters > offer { return expect_refusal(reply, 422, "above_offer") }
  if reason is none and (liters < offer or @is_marked) {
    return expect_refusal(reply, 422, "reason_needed")
  }

  expect reply.status() == 204
  @claims[at] = Claimed { ..item, paid: liters, kept: before.body }
}

// Takes a step on the server and in the model.
fn Ledger.apply(edit self, desk: TestClient, step: ClaimStep) {
  is_change = step is :correct(_, _) | :reorder | :exclude_or_include(_)
  if is_change { expect desk.post("/voyages/1/reopen", "").status() == 204 }

  match step {
    :enter(receiver, reference, claimed) =>
      @enter(desk, receiver, "C{reference}", max(claimed * 1_000, 1))
    :settle(pick, beyond_offer, has_reason) => @settle(
      desk,
      Int(pick) % @claims.size,
      beyond_offer,
      if has_reason { "Agreed" } else { none },
    )
    :void(pick) => {
      edit item = @claims[Int(pick) % @claims.size]
      expect desk.post("{item.path}/void", because("Withdrawn")).status()
        == if item.is_void { 409 } else { 204 }
      item.is_void = true
    }
    :correct(receiver, lost) => {
      @lost[Int(receiver)] = lost * 1_000
      expect desk.put("/voyages/1/calls/2", @discharge()).status() == 204
    }
    :reorder => {
      @order.reverse()
      expect desk.put("/voyages/1", json.encode(@terms())).status() == 204
    }
    :exclude_or_include(receiver) => {
      @is_excluded[Int(receiver)] = not @is_excluded[Int(receiver)]
      expect desk.put("/voyages/1", json.encode(@terms())).status() == 204
    }
    :close_or_reopen => {
      @is_closed = not @is_closed
      expect desk.post(if @is_closed { "/voyages/1/close" } else { "/voyages/1/reopen" }, "")
          .status()
        == 204
    }
    :mark_or_unmark => {
      @is_marked = not @is_marked
      path = "/voyages/1/unreliable"
      reply = if @is_marked { desk.put(path, because("Heavy swell")) } else { desk.delete(path) }
      expect reply.status() == 204
    }
  }

  if is_change {
    expect desk.post("/voyages/1/close", "").status() == 204
    @is_closed = true
  }
}

fn Ledger.expect_shown(self, desk: TestClient) {
  if @is_closed {
    report = desk.get("/voyages/1/report")
    for index, receiver in @order {
      expect payable_paid_balance(report, index) == @payable_paid_balance(receiver)
    }
  }

  for item in @claims {
    shown = desk.get(item.path)
    expect shown.json_at("offer_liters") == json.encode(@offer(item))
    if item.paid is some(liters) {
      expect shown.int_at("settlement.paid_liters") == liters
      expect desk.get("{item.path}/report").body == item.kept
    } else {
      expect shown.json_at("settlement") == "null"
    }
  }
}

test "offers, payments, balances and kept reports agree with a plain list" (steps: ClaimSteps) {
  with_server(() => {
    (desk, _) = set_up()
    var model = Ledger {}
    _ = sail(desk, model.terms(), [loading(ship: 2_000_000, shore: 2_000_000), model.discharge()])

    // So that there's always a claim to pick, and a settlement for later steps to disturb.
    model.enter(desk, :acme, "C0", 10_000)
    model.enter(desk, :acme, "C1", 10_000)
    model.settle(desk, 0, 0, none)

    for step in steps {
      model.apply(desk, step)
      model.expect_shown(desk)
    }
  })
}
