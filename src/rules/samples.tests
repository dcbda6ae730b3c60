// Short ways to write the values that tests need.
import ./correction { Celsius, Entry, Table }
import ./gauging { Liters, Reading }
import ./survey { Tank, Tanks }

// The volume changes by 0.1% for each degree.
pub const crude: Table = [Entry { celsius: 5, factor: 1.01 }, Entry { celsius: 45, factor: 0.97 }]

pub fn one_tank(before: Liters, after: Liters, celsius: Celsius = 15) -> Tanks {
  [
    Tank {
      name: "1",
      before: Reading { liters: before, celsius },
      after: Reading { liters: after, celsius },
    },
  ]
}
