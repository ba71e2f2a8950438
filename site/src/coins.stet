// The coins that the machine takes. All money is counted in whole cents.
import json { Json }

// As with real coins, size doesn't follow value: the dime is the smallest.
pub table Coin | cents: Size | radius: F64 | label: Str {
  penny        | 1           | 23.0        | "Penny"
  nickel       | 5           | 27.0        | "Nickel"
  dime         | 10          | 19.0        | "Dime"
  quarter      | 25          | 32.0        | "Quarter"
  half         | 50          | 39.0        | "Half"
}

pub Coin is Json

// Every sum in the other claims rests on these.
pub proof fn coins_have_their_face_values() {
  claim Coin.penny.cents == 1 and Coin.nickel.cents == 5 and Coin.dime.cents == 10
  claim Coin.quarter.cents == 25 and Coin.half.cents == 50
}

pub fn worth(coins: [Coin]) -> Int { coins.sum(coin => coin.cents) }

// Writes an amount as a price tag would, such as "37¢" or "$1.05".
pub fn money(cents: Int) -> Text {
  require cents >= 0

  if cents < 100 { "{cents}¢" } else { "${cents / 100}.{(cents % 100).zero_pad(2)}" }
}
