expect Color.rgb(0xff8001) == Color { red: 255, green: 128, blue: 1 }
expect "{Color.rgb(0x0a00ff)}" == "#0a00ff"

test "every value of each channel is printed as two hexadecimal digits" {
  digits = "0123456789abcdef"
  for value in 0..256 {
    pair = "{Char(digits[value / 16])}{Char(digits[value % 16])}"
    expect "{Color { red: u8(value), green: 0x12, blue: 0x34 }}" == "#{pair}1234"
    expect "{Color { red: 0x12, green: u8(value), blue: 0x34 }}" == "#12{pair}34"
    expect "{Color { red: 0x12, green: 0x34, blue: u8(value) }}" == "#1234{pair}"
  }
}

test "each channel moves by its own distance, in its own direction" {
  expect Color.rgb(0x00c840).toward(Color.rgb(0x640040), fixed.one / 4) == Color.rgb(0x199640)
}
