expect moment(0) == "Mon 00:00" and moment(10_079) == "Sun 23:59"
expect tick(2880) == "Wed" and tick(2970) == "01:30"
expect stretch(Span { from: 60, to: 1440 }) == "Mon 01:00 – 23:59"
expect stretch(Span { from: 60, to: 1441 }) == "Mon 01:00 – Tue 00:00"
expect duration(59) == "59 min" and duration(120) == "2 h" and duration(125) == "2 h 5 min"
expect delay(0) == "first" and delay(75) == "+1 h 15 min"
expect period(2429) == "40 min" and period(2430) == "41 min"
expect percent(518) == "5.2%"
expect quantity(:bed, 5025) == "201.0 °C" and quantity(:fuel, 5025) == "6.03 t/h"
expect letter(0) == "A" and letter(25) == "Z" and letter(26) == "27"
