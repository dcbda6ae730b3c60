// How much may be paid on a claim, given the voyage's report as it stands.
import ./gauging { Liters }
import ./report { Report }

pub type ClaimedLiters = Liters where it >= 1

pub fn offer_liters(receiver: Str, claimed: ClaimedLiters, figures: Report) -> Int {
  claim any item in figures.receivers {
    item.parcel.receiver == receiver
      and result == (item.payable_liters - item.paid_liters).clamp(0, claimed)
  }

  own = figures.receivers.first_where(item => item.parcel.receiver == receiver)
    else panic("the database keeps a parcel for each claim that isn't void")
  max(min(claimed, own.balance_liters), 0)
}
