// Short ways to write the values that tests need.
import ./completion { NumberedSurvey }
import ./contract { BillLiters, ExcludedStages, Parcel }
import ./correction { Celsius, Entry, Table }
import ./gauging { Liters, Reading }
import ./names { Name }
import ./survey { Call, Outturn, Survey, Tank, Tanks }

// The volume changes by 0.1% for each degree.
pub const crude: Table = [Entry { celsius: 5, factor: 1.01 }, Entry { celsius: 45, factor: 0.97 }]

pub fn gauged(name: Name, before: Liters, after: Liters, celsius: Celsius = 15) -> Tank {
  Tank {
    name,
    before: Reading { liters: before, celsius },
    after: Reading { liters: after, celsius },
  }
}

pub fn one_tank(before: Liters, after: Liters, celsius: Celsius = 15) -> Tanks {
  [gauged("1", before, after, celsius)]
}

// Numbers the surveys from 1.
pub fn numbered(surveys: [Survey]) -> List<NumberedSurvey> {
  List.filled_by(surveys.size, i => NumberedSurvey { number: i + 1, survey: surveys[i] })
}

// `ship` is what's aboard before the transfer, and after it.
pub fn loading_call(ship: (Int, Int), loaded_liters: Int) -> Call {
  Call {
    port: "Sullom Voe",
    kind: :loading,
    ship_before_liters: ship.0,
    ship_after_liters: ship.1,
    loaded_liters,
  }
}

pub fn discharge_call(ship: (Int, Int), received: [(Str, Int)]) -> Call {
  Call {
    port: "Rotterdam",
    kind: :discharge,
    ship_before_liters: ship.0,
    ship_after_liters: ship.1,
    received_liters: received.sum(((_, liters)) => liters),
    outturns: received.map(((receiver, liters)) => Outturn { receiver, liters }),
  }
}

pub fn parcel(
  receiver: Name,
  bill_of_lading_liters: BillLiters,
  excluding: ExcludedStages = [],
) -> Parcel {
  Parcel { receiver, bill_of_lading_liters, allowance_percent: 0.5, excluded_stages: excluding }
}
