test "an address reads back as it was written" (address: Address) {
  settable = Address { ..address, bar: address.bar / 5 * 5 }
  expect Address.parse(settable.href()) == settable
}

test "a part that makes no sense is ignored, and the rest is used" {
  junk = each("", "-5", "45.5", "73", "10005", "fifth", "%", "%FF", "99999999999999999999")
  expect Address.parse("/?scenario=5&district={junk}&quarter={junk}&require=80&{junk}#top")
    == Address { scenario: 5, bar: 80 }
  expect Address.parse("/?require={junk}&quarter=third&district=hula")
    == Address { district: Woreda.hula, quarter: :third }
}

test "a wait or a call that makes no sense is ignored, and the other calls are kept" {
  junk = each("", "11", "-1", "4.24", "4.-1", "4.2.3", "x.3", ".", "99999999999999999999.1")
  expect Address.parse("/?wait={junk}&calls=3.21_{junk}_5.0")
    == Address { calls: [Call { facility_id: 3, month: 21 }, Call { facility_id: 5, month: 0 }] }
}

test "a file's address reads back, and a scenario's is never taken for one" (
  file: FileAddress,
  scenario: Address,
) {
  settable = FileAddress { ..file, bar: file.bar / 5 * 5 }
  expect FileAddress.parse(settable.href()) == settable
  expect FileAddress.parse(scenario.href()) is none
}

expect FileAddress.parse("/?scenario=5&file={each("", "0", "-1", "x.csv")}") is none
