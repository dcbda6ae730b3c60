// Decides whether a voyage's surveys tell its whole story. Anything that's left out would look like
// lost cargo.
import ./contract { Parcel, Parcels }
import ./correction { Table }
import ./names { Name }
import ./survey { Call, Survey, Tank }

pub data NumberedSurvey { number: Int, survey: Survey }

// Calls and parcels are numbered from 1.
pub type Gap =
  | missing_call(call: Int)
  | starts_with_discharge
  | loading_after_discharge(call: Int)
  | different_tanks(call: Int)
  | unknown_receiver(call: Int)
  | no_delivery(parcel: Int)

// A shore tank whose net liters changed at a call.
pub data Transfer { call: Int, tank: Tank }

// Only `check_voyage` makes one, so there can be no report on a voyage with a gap.
pub check CompleteVoyage {
  pub calls: List<Call>,
  pub parcels: Parcels,
  pub transfers: List<Transfer>,
}

// `surveys` are in order of number. It fails with a Gap, or with a survey's Flaw.
pub fn check_voyage(surveys: [NumberedSurvey], factors: Table, parcels: Parcels) -> CompleteVoyage {
  // Each call is the survey of that number, and they all cover the same ship's tanks.
  claim if succeeds {
    result.parcels == parcels and result.calls.size == surveys.size
  }

  claim if succeeds {
    every i in 0..surveys.size { surveys[i].number == i + 1 }
  }

  claim if succeeds {
    every i in 0..surveys.size { result.calls[i] == surveys[i].survey.measure(factors) }
  }

  claim if succeeds {
    every entered in surveys { tank_names(entered.survey) == tank_names(surveys[0].survey) }
  }

  claim if succeeds { loads_first(result.calls) and not result.calls.is_empty() }

  // Each delivery has a parcel, and each parcel a delivery.
  claim if succeeds {
    every call in result.calls { has_known_receivers(call, parcels) }
  }

  claim if succeeds {
    every parcel in parcels {
      any call in result.calls { call.outturns.any(item => item.receiver == parcel.receiver) }
    }
  }

  claim if succeeds { result.transfers == transfers_in(surveys, factors) }

  if surveys.is_empty() { fail Gap.missing_call(1) }

  ship_tanks = tank_names(surveys[0].survey)
  var calls = List<Call>()
  for index, entered in surveys {
    number = index + 1
    if entered.number != number { fail Gap.missing_call(number) }
    if tank_names(entered.survey) != ship_tanks { fail Gap.different_tanks(number) }

    call = check_call(entered, factors, parcels)
    match (calls.last()?.kind, call.kind) {
      (none, :discharge) => fail Gap.starts_with_discharge
      (some(:discharge), :loading) => fail Gap.loading_after_discharge(number)
      else => calls.push(call)
    }
  }

  check_delivered(parcels, calls)
  CompleteVoyage { calls, parcels, transfers: transfers_in(surveys, factors) }
}

fn check_delivered(parcels: [Parcel], calls: [Call]) {
  // This is quick to prove here, away from all that's known of the surveys.
  claim if succeeds {
    every parcel in parcels {
      any call in calls { call.outturns.any(item => item.receiver == parcel.receiver) }
    }
  }

  delivered = Set.of(calls.flat_map(call => call.outturns.map(outturn => outturn.receiver)))
  for index, parcel in parcels {
    if not delivered.has(parcel.receiver) { fail Gap.no_delivery(index + 1) }
  }
}

fn transfers_in(surveys: [NumberedSurvey], factors: Table) -> List<Transfer> {
  claim if succeeds {
    result.map(item => item.tank)
      == surveys.flat_map(entered => entered.survey.changed_ashore(factors))
  }

  surveys.flat_map(entered => {
    entered.survey.changed_ashore(factors).map(tank => Transfer { call: entered.number, tank })
  })
}

spec fn loads_first(calls: [Call]) -> Bool {
  every i in 0..calls.size {
    if i == 0 {
      calls[i].kind == :loading
    } else {
      calls[i].kind == :discharge or calls[i - 1].kind == :loading
    }
  }
}

spec fn has_known_receivers(call: Call, parcels: [Parcel]) -> Bool {
  every item in call.outturns { parcels.any(parcel => parcel.receiver == item.receiver) }
}

// The checks that one survey can pass before the others are in.
pub fn check_call(entered: NumberedSurvey, factors: Table, parcels: [Parcel]) -> Call {
  claim if succeeds {
    result == entered.survey.measure(factors) and has_known_receivers(result, parcels)
  }

  call = entered.survey.measure(factors)
  for outturn in call.outturns {
    if not parcels.any(parcel => parcel.receiver == outturn.receiver) {
      fail Gap.unknown_receiver(entered.number)
    }
  }

  call
}

fn tank_names(of: Survey) -> Set<Name> {
  match of {
    :loading(loading) => Set.of(loading.ship.map(tank => tank.name))
    :discharge(discharge) => Set.of(discharge.ship.map(tank => tank.name))
  }
}

// These two are what the voyage adds to her vessel's history. The ship's figure isn't corrected, or
// an earlier voyage's influence would live on in it.
pub fn CompleteVoyage.ship_loaded(self) -> Int {
  @calls
    .filter(call => call.kind == :loading)
    .sum(call => call.ship_after_liters - call.ship_before_liters)
}

pub fn CompleteVoyage.shore_loaded(self) -> Int { @calls.sum(call => call.loaded_liters) }
