// What claims staff are told about a voyage, with all that supports it.
import json { Json }
import ./balance { Balance, Difference, Stages }
import ./bias { Bias }
import ./completion { CompleteVoyage }
import ./contract { Parcel }
import ./receivers
import ./stages
import ./survey { Call }

pub data Figures {
  loaded_liters: Int,
  received_liters: Int,
  shortage_liters: Int,
  stages: Stages,
  differences: List<Difference>,
}

pub data Recommendation {
  parcel: Parcel,
  figures: Figures,
  allowance_liters: Int,
  payable_liters: Int,
}

pub data Report { overall: Figures, receivers: List<Recommendation>, bias: Bias, calls: List<Call> }
pub Report is Json

pub fn Report.new(voyage: CompleteVoyage, ship_bias: Bias) -> Report {
  claim result.overall.add_up()
  claim result.receivers.size == voyage.parcels.size
  claim every i in 0..voyage.parcels.size { result.receivers[i].parcel == voyage.parcels[i] }
  claim every item in result.receivers { item.figures.add_up() and item.respects_allowance() }

  cargo = stages.divide(voyage.calls, ship_bias)
  parts = receivers.apportion(cargo, voyage.calls, voyage.parcels)
  Report {
    overall: figures_of(cargo),
    receivers: List.filled_by(parts.size, i => recommend(voyage.parcels[i], parts[i])),
    bias: ship_bias,
    calls: voyage.calls,
  }
}

spec fn Figures.add_up(self) -> Bool {
  @shortage_liters == @loaded_liters - @received_liters
    and @shortage_liters == @stages.loading + @stages.at_sea + @stages.discharge
}

spec fn Recommendation.respects_allowance(self) -> Bool {
  0 <= @payable_liters <= max(@figures.shortage_liters - @allowance_liters, 0)
}

fn figures_of(part: Balance) -> Figures {
  Figures {
    loaded_liters: part.loaded,
    received_liters: part.received,
    shortage_liters: part.shortage(),
    stages: part.stages,
    differences: part.differences,
  }
}

fn recommend(parcel: Parcel, part: Balance) -> Recommendation {
  Recommendation {
    parcel,
    figures: figures_of(part),
    allowance_liters: parcel.allowance_liters(),
    payable_liters: parcel.payable_liters(part.loaded, part.received),
  }
}
