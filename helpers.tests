import time { Date }
import ./record { Stay }

pub fn date(text: Str) -> Date { Date.read(text) else panic("the test has a bad date") }

// Takes a stay such as "2024-01-01 2024-02-01", or just its admission if it's open.
pub fn stay(text: Str) -> Stay {
  (admitted, discharged) = text.cut(' ')
  Stay { admitted: date(admitted), discharged: discharged.map(date) }
}
