import ./book { max_ticks }
import ./plain { listed, terms }

test "a collar is rounded inward to whole ticks" {
  expect listed(0.05, 9.50, 10.50).collar == Span { low: 190, high: 210 }
  expect listed(0.05, 9.51, 10.49).collar == Span { low: 191, high: 209 }
  expect listed(0.000001, 0, 10_000_000_000).collar == Span { low: 1, high: max_ticks }
}

test "a collar has to hold a tick" {
  expect Listing.of(terms(0.05, 10.01, 10.04)) is none
  expect Listing.of(terms(0.05, 11, 10)) is none
  expect Listing.of(terms(0.05, 0, 0.04)) is none
}

fn collar_around(tick: Price, previous_close: Price, percent: Percent) -> Span? {
  listing = try Listing.of(Terms { ..terms(tick, tick, tick), previous_close })
  listing.with_collar(percent)?.collar
}

test "a collar around the close includes its exact bounds, and nothing past them" {
  expect collar_around(0.01, 10, 2) == Span { low: 980, high: 1020 }
  expect collar_around(0.01, 10, 1.99) == Span { low: 981, high: 1019 }
  expect collar_around(0.000001, 0.009999, 0.01) == Span { low: 9999, high: 9999 }
  expect collar_around(0.01, 10, 0) == Span { low: 1000, high: 1000 }
  expect collar_around(1, 10.5, 2) is none
}

test "a collar around the close only holds allowed prices" {
  expect collar_around(0.000001, 10_000_000_000, 100) == Span { low: 1, high: max_ticks }
  expect collar_around(6_000_000_000, 10_000_000_000, 30) is none
}

test "only a whole tick converts" {
  listing = listed(0.05, 9, 11)
  expect listing.ticks_in(10.05) == 201 and listing.price_at(201) == 10.05
  expect listing.ticks_in(10.06) is none
}

test "a reference halfway between two ticks goes to the lower" {
  span = Span { low: 1, high: max_ticks }
  expect listed(0.01, 9, 11).nearest(span, 10.005) == 1000
  expect listed(0.01, 9, 11).nearest(span, 10.00500001) == 1001
  expect listed(0.000001, 9, 11).nearest(span, 0.0000035) == 3
}

test "a reference outside the span goes to its nearer end" {
  span = Span { low: 950, high: 1050 }
  expect listed(0.01, 9, 11).nearest(span, 0) == 950
  expect listed(0.01, 9, 11).nearest(span, 10_000_000_000) == 1050
}

test "a price is written with the tick's decimal places" {
  expect listed(0.01, 9, 11).price_text(10) == "10.00"
  expect listed(0.5, 9, 11).price_text(10.5) == "10.5"
  expect listed(10, 90, 110).price_text(100) == "100"
  expect listed(0.000001, 0, 1).price_text(0.000012) == "0.000012"
}

test "a move is written like a price, with a minus sign if it's a fall" {
  expect listed(0.01, 9, 11).price_text(-0.3) == "-0.30"
  expect listed(0.01, 9, 11).price_text(0) == "0.00"
  expect listed(10, 90, 110).price_text(-20) == "-20"
}

test "a price reads back from its text" (tick: Price, ticks: u16) {
  listing = listed(tick, 0, 10_000_000_000)
  price = listing.price_at(Int(ticks) % listing.collar.high + 1)
  expect Amount.read(listing.price_text(price)) == price
}
