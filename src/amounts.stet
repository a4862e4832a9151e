// Costs and quantities, as people type and read them.

pub type TwoPlaces = Decimal(2)

// Euros, or a quantity such as hours. Its `units` are cents, or hundredths.
pub type Amount = TwoPlaces where it >= 0

// Reads "1234.5", "1234,50" or "1 234.50". A point or a comma is always the decimal mark, so
// "1.234" has too many places, and is refused where a guess could be a thousand times off.
pub fn parse(typed: Str) -> Amount? {
  text = typed.trim().replace(",", ".")
  (whole, fraction) = text.cut('.')
  digits = whole.replace(" ", "")
  places = fraction else "0"
  if whole != digits and whole != in_threes(digits) { return none }
  if not is_digits(digits) or not is_digits(places) or places.size > 2 { return none }
  Amount.of(try TwoPlaces.read("{digits}.{places}"))
}

// Writes cents as "1 234.50". A total can be larger than any one Amount.
pub fn money(cents: i128) -> Text {
  if cents < 0 { "-" + fixed_point("{-cents}", 2) } else { fixed_point("{cents}", 2) }
}

// Writes cents or hundredths as "1234,50", for a spreadsheet.
pub fn with_comma(cents: i128) -> Text { money(cents).replace(" ", "").replace(".", ",") }

// Writes hundredths with only the places that they need, as in "1 200" or "7.5".
pub fn quantity(hundredths: i128) -> Text {
  text = money(hundredths)
  text.strip_suffix(".00") else text.trim_suffix("0")
}

// Puts a decimal point before the last `places` digits.
pub fn fixed_point(digits: Str, places: Size) -> Text {
  padded = digits.pad_start(places + 1, '0')
  point = padded.size - places
  "{in_threes(padded[..point])}.{padded[point..]}"
}

fn in_threes(digits: Str) -> Text {
  chars = digits.char_list()
  var grouped = ""
  for at, digit in chars {
    if at > 0 and (chars.size - at) % 3 == 0 { grouped.push(' ') }
    grouped.push_char(digit)
  }

  grouped
}

fn is_digits(text: Str) -> Bool {
  not text.is_empty() and text.bytes.all(byte => byte.is_digit())
}
