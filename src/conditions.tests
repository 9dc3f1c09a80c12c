import ./samples { Amount, Currency }

test is_set {
  "yes"      => true
  "$10.00"   => true
  "A0"       => true
  ""         => false
  "No"       => false
  "n"        => false
  "FALSE"    => false
  "N/A"      => false
  "NONE"     => false
  "NA"       => true
  "none yet" => true
  "unknown"  => true
  "$0.00"    => false
}

test "a hyphen with anything else is still set" {
  expect is_set(each("--", "$-$", "$$-", "¥-", "$", "A-", "-*"))
}

test "a zero in digits is equal to each way to owe nothing, and any other amount only to itself" {
  written = Amount.all.flat_map(
    amount => Currency.all.map(currency => (amount, "{currency.sign}{amount.text}"))
  )
  for (wanted, value) in written {
    for (amount, cell) in written {
      expect is_equal(cell, value)
        == if wanted is :zero | :zero_cents { amount.is_nothing } else { cell == value }
    }
  }
}
