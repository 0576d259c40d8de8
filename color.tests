expect Color.rgb(0xff8001) == Color { red: 255, green: 128, blue: 1 }
expect "{Color.rgb(0x0a00ff)}" == "#0a00ff"

test "each channel moves by its own distance, in its own direction" {
  expect Color.rgb(0x00c840).toward(Color.rgb(0x640040), fixed.one / 4) == Color.rgb(0x199640)
}
