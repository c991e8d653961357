import file_details
import system { FakeDisk }
import ./book { Order, max_ticks }

with Fs, Disk, FileInfo, FileControl = FakeDisk.new()

const symbols_header = "symbol,tick,collar_low,collar_high,previous_close\n"
const acme = "ACME,0.05,9,11,10\n"
const orders_header = "symbol,side,price,quantity\n"

const bad_price =
  "the price must be market, or above 0 and at most 10000000000, with up to 6 decimal places"

fn read(symbols: Str, orders: Str) -> Day {
  io.save("symbols", symbols_header + symbols) catch _ { panic("the fake disk failed") }
  io.save("orders", orders) catch _ { panic("the fake disk failed") }
  Day.read("symbols", ["orders"])
}

fn refusal(symbols: Str, orders: Str) -> Text {
  _ = read(symbols, orders) catch e { return e.message }
  "accepted"
}

fn order_refusal(row: Str) -> Text { refusal(acme, orders_header + row) }

test "orders go to their symbol's book, in ticks" {
  day = read(
    "ZINC,1,1,9,5\n" + acme,
    orders_header + "ACME,buy,10.05,30\nZINC,sell,market,7\nACME,buy,market,2\n",
  )

  expect day.auctions.keys() == ["ZINC", "ACME"]
  expect day.auctions.values().map(auction => auction.book.buys)
    == [[], [Order { limit: 201, quantity: 30 }, Order { limit: max_ticks, quantity: 2 }]]
  expect day.auctions.values().map(auction => auction.book.sells)
    == [[Order { limit: 1, quantity: 7 }], []]
}

test "columns are found by name, and others are ignored" {
  day = read(acme, "\u{feff}id,quantity,price,side,symbol\r\n\r\n\"a,1\",30,10,sell,ACME")
  expect day.auctions.values()[0].book.sells == [Order { limit: 200, quantity: 30 }]
}

test "a bad symbol is refused with its line" {
  expect refusal(acme + acme, orders_header) == "symbols: line 3: the symbol is already listed"
  expect refusal(",1,1,9,5", orders_header) == "symbols: line 2: the symbol is empty"
  expect refusal("A,1,9,1,5", orders_header)
    == "symbols: line 2: no whole tick lies inside the collar"
  expect refusal("A,0,1,9,5", orders_header)
    == "symbols: line 2: tick: must be more than 0 and at most 10000000000"
}

test "a symbol's numbers may have blanks around them" {
  expect read("A, 0.05,9 ,\t11\t, 1e1 ", orders_header).auctions.values()[0].listing.terms
    == Terms { symbol: "A", tick: 0.05, collar_low: 9, collar_high: 11, previous_close: 10 }
}

test "a symbol's number is refused for the true reason, even if it's far out or isn't one" {
  start = "symbols: line 2: collar_low: must be"
  far = "9".repeat(each(3, 4, 30))
  expect refusal(
    "A,1,{each("1e{far}", "-1e{far}", "-1e-{far}", "1{far}0000000")},9,5",
    orders_header,
  ) == "{start} 0 to 10000000000"
  expect refusal("A,1,{each("1e-{far}", " ", "nan", "1e", "1 1")},9,5", orders_header)
    == "{start} a number with at most 6 decimal places"
  expect refusal("A,1,,9,5", orders_header)
    == "symbols: line 2: collar_low: is empty, but must be a number with at most 6 decimal places"
  expect refusal("A,1,-0e{far},9,5", orders_header) == "accepted"
}

test "a bad order is refused with its line" {
  expect order_refusal("ZINC,buy,10,1") == "orders: line 2: the symbol isn't in the symbols file"
  expect order_refusal("ACME,buy,10.01,1") == "orders: line 2: the price isn't a whole tick"
  expect order_refusal("ACME,buy,{each("", "0", "-1", "nan", "10.0000001", "10000000001")},1")
    == "orders: line 2: {bad_price}"
  expect order_refusal("ACME,buy,10,{Int.max_value()}\nACME,buy,10,1")
    == "orders: line 3: this side's quantities add up to more than 9223372036854775807"
}

test "a row that doesn't fit its columns is refused" {
  expect order_refusal("ACME,hold,10,1")
    == "orders: line 2: side: must be one of the allowed values (buy, sell)"
  expect order_refusal("ACME,buy,10,0") == "orders: line 2: quantity: must be at least 1"
  expect order_refusal("ACME,buy,10")
    == "orders: line 2: a row has a different number of cells than the header"
  expect order_refusal("ACME,buy,10,\"1") == "orders: line 2: a quote isn't closed"
}

test "a file without its header is refused" {
  expect refusal(acme, each("", "ACME,buy,10,1\n"))
    == "orders: the header has no column named symbol"
}

test "a missing file is refused" {
  expect Day.read("nowhere", []) fails BadInput { message: "nowhere: no such file or folder" }
  io.save("symbols", symbols_header)
  expect Day.read("symbols", ["absent"]) fails BadInput {
    message: "absent: no such file or folder",
  }
}

test "a damaged file is read or refused, and never panics" (position: u16, new_byte: u8?) {
  var orders = (orders_header + "ACME,buy,10.05,30\n\"ACME\",sell,market,7\n").into_bytes()
  index = Int(position) % orders.size
  if new_byte is some(byte) { orders[index] = byte } else { orders.truncate(index) }
  outcome = refusal(acme, orders.utf8_lossy())
  expect outcome == "accepted" or outcome.starts_with("orders: ")
}

// Each row has the names of one file: three spellings, a hard link and a symbolic link.
const order_files: [[Path; 5]; 3] = [
  ["a", "./a", "/here/a", "hard_a", "soft_a"],
  ["b", "./b", "/here/b", "hard_b", "soft_b"],
  ["c", "./c", "/here/c", "hard_c", "soft_c"],
]

type FileIndex = Int where 0 <= it < 3
type NameIndex = Int where 0 <= it < 5
data Mention { file: FileIndex, name: NameIndex }

fn Mention.path(self) -> Path { order_files[@file][@name] }

test "each order file counts once, or its second name is refused" (mentions: List<Mention>) {
  io.save("symbols", symbols_header + acme)
  for names in order_files {
    // The files are all equal, and so are their rows.
    io.save(names[0], orders_header + "ACME,buy,10,1\n".repeat(2))
    file_details.make_hard_link(names[0], names[3])
    file_details.make_symlink(names[0], names[4])
  }

  paths = mentions.map(mention => mention.path())
  for index, mention in mentions {
    if mentions[..index].any(earlier => earlier.file == mention.file) {
      expect Day.read("symbols", paths) fails BadInput { message }
        and message == "{mention.path()}: the order file is named twice"
      return
    }
  }

  expect Day.read("symbols", paths).auctions.values()[0].book.buy_total == 2 * mentions.size
}

// The number is digits * 10^scale.
type Digits = Int where -99 <= it <= 99_999
type Power = Int where -12 <= it <= 24
data Number { digits: Digits, scale: Power }

type Width = Int where 1 <= it <= 5
data Spelling { exponent: Power, exponent_width: Width, trailing_zeros: Width, is_upper: Bool }

fn Number.text(self, spelling: Spelling) -> Text {
  shift = @scale - spelling.exponent
  places = max(-shift, 0) + spelling.trailing_zeros - 1
  digits = "{@digits.abs()}{"0".repeat(shift + places)}".pad_start(places + 1, '0')
  mantissa = "{digits[..digits.size - places]}.{digits[digits.size - places..]}".trim_suffix(".")
  mark =
    "{if spelling.is_upper { "E" } else { "e" }}{if spelling.exponent < 0 { "-" } else { "+" }}"
  exponent = spelling.exponent.abs().zero_pad(spelling.exponent_width)
  "{if @digits < 0 { "-" } else { "" }}{mantissa}{mark}{exponent}"
}

// The number in an Amount's units, or what's wrong with it.
type Verdict = units(Int) | out_of_range | too_fine

fn Number.verdict(self, may_be_zero: Bool) -> Verdict {
  if @digits < 0 or (@digits == 0 and not may_be_zero) { return :out_of_range }
  if @digits == 0 { return :units(0) }
  if @scale > 10 or (@scale >= 0 and @digits * 10.pow(@scale) > 10_000_000_000) {
    return :out_of_range
  }

  if @scale >= -6 { return :units(@digits * 10.pow(@scale + 6)) }
  divisor = 10.pow(-6 - @scale)
  if @digits % divisor == 0 { :units(@digits / divisor) } else { :too_fine }
}

const number_columns: [Str; 4] = ["tick", "collar_low", "collar_high", "previous_close"]

test "a symbol's number is read by its value, or refused for the true reason" (
  number: Number,
  spelling: Spelling,
) {
  index = each(0..4)
  var cells: List<Text> = ["0.000001", "0", "10000000000", "1"]
  cells[index] = number.text(spelling)
  row = "A,{cells.join(",")}\n"
  start = "symbols: line 2: {number_columns[index]}: must be"
  range = if index == 1 { "0 to 10000000000" } else { "more than 0 and at most 10000000000" }
  match number.verdict(may_be_zero: index == 1) {
    :units(units) => {
      terms = read(row, orders_header).auctions.values()[0].listing.terms
      values: [Amount; 4] = [terms.tick, terms.collar_low, terms.collar_high, terms.previous_close]
      expect values[index].units == units
    }
    :out_of_range => expect refusal(row, orders_header) == "{start} {range}"
    :too_fine => {
      expect refusal(row, orders_header) == "{start} a number with at most 6 decimal places"
    }
  }
}

test "an order's limit is read by its value" (number: Number, spelling: Spelling) {
  (row, orders) = ("A,0.000001,0,1,1\n", orders_header + "A,buy,{number.text(spelling)},1\n")
  if number.verdict(may_be_zero: false) is :units(units) {
    expect read(row, orders).auctions.values()[0].book.buys[0].limit == units
  } else {
    expect refusal(row, orders) == "orders: line 2: {bad_price}"
  }
}
