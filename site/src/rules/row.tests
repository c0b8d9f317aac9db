expect read_price("1,500") is none and read_price("1,500.00") is none
expect read_price("£1500") == 1500

test "a price may have one sign, before it or after it, and is then read exactly" (cents: u16) {
  amount = Money.units(cents)
  written = "{amount}".replace(".", each(".", ","))
  sign = each("$", "€", "£", " € ")
  expect read_price(written) == amount
  for at in 0..=written.size {
    signed = "{written[..at]}{sign}{written[at..]}"
    is_outside = at == 0 or at == written.size
    expect read_price(signed.trim())?.units == if is_outside { some(Int(cents)) } else { none }
    expect read_price("£{signed}".trim()) is none
  }
}
