fn heading_for(first: Int, last: Int) -> Text { serials_of([Range { first, last }]) }

test heading_for {
  0, serials.last_serial => "All serials"
  7, 7                   => "Serial 7"
  0, 7                   => "Serials up to 7"
  7, serials.last_serial => "Serials from 7"
  7, 9                   => "Serials 7 to 9"
}

test "a serial by itself is named as one, among other ranges" {
  expect serials_of([Range { first: 0, last: 0 }, Range { first: 7, last: 7 }]) == "Serials 0 and 7"
}
