// The same figures give exactly the same peaks, in any order of the table's rows and isotopes.

import ../isotopes { Settings, predict }
import ../src/elements { Element }
import ./helpers { metals, natural }

test "a close call goes the same way with the table reversed" {
  rows = [natural[0], natural[1], metals[0], natural[7], metals[1]]
  settings = Settings { charge: 0, resolution: 789_945.0, cutoff: 0.01 }
  expected = predict("Cu2Au2Sn3C54H13", rows, settings)
  expect predict("Cu2Au2Sn3C54H13", rows.reversed(), settings) == expected

  isotopes = rows.map(row => row.isotopes.reversed())
  mirrored =
    List.filled_by(rows.size, i => Element { symbol: rows[i].symbol, isotopes: isotopes[i] })
  expect predict("Cu2Au2Sn3C54H13", mirrored, settings) == expected
  expect predict("Cu2Au2Sn3C54H13", mirrored.reversed(), settings) == expected
}
