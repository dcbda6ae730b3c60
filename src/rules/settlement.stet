// How much may be paid on a claim, given the voyage's report as it stands.
import json { Json }
import ./gauging { Liters }
import ./reasons { Reason }
import ./report { Recommendation, Report }
import ./warnings { Warning }

pub type ClaimedLiters = Liters where it >= 1
pub type PaidLiters = Int where it >= 0

pub fn recommendation_for(receiver: Str, figures: Report) -> Recommendation {
  claim figures.receivers.has(result) and result.parcel.receiver == receiver

  figures.receivers.first_where(item => item.parcel.receiver == receiver)
    else panic("the database keeps a parcel for each claim that isn't void")
}

pub fn offer_liters(claimed: ClaimedLiters, own: Recommendation) -> Int {
  claim result == exact_offer(claimed, own)

  max(min(claimed, own.balance_liters), 0)
}

// What claims staff send as they settle a claim.
pub data Payment { paid_liters: PaidLiters, reason: Reason? = none }
pub Payment is Json

pub type Objection = above_offer(offer: Int) | reason_needed

pub fn check_payment(
  payment: Payment,
  claimed: ClaimedLiters,
  own: Recommendation,
  warnings: [Warning],
) {
  spec most = exact_offer(claimed, own)
  claim if payment.paid_liters > most {
    fails Objection.above_offer(most)
  } else if payment.reason is none and (payment.paid_liters < most or warnings.size > 0) {
    fails Objection.reason_needed
  } else {
    succeeds
  }

  // Nobody is paid what they didn't claim, or twice for the same liter, whatever the reason.
  claim if succeeds and payment.paid_liters > 0 {
    payment.paid_liters <= claimed and own.paid_liters + payment.paid_liters <= own.payable_liters
  }

  offer = offer_liters(claimed, own)
  if payment.paid_liters > offer { fail Objection.above_offer(offer) }

  is_routine = payment.paid_liters == offer and warnings.is_empty()
  if not is_routine and payment.reason is none { fail Objection.reason_needed }
}

spec fn exact_offer(claimed: Int, own: Recommendation) -> Int {
  unpaid = own.payable_liters - own.paid_liters
  if unpaid < 0 { 0 } else if unpaid < claimed { unpaid } else { claimed }
}
