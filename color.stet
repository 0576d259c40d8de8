// A palette entry's value, as three channels.
import ./fixed { Fraction }

pub data Color { red: u8, green: u8, blue: u8 }

// A color written as a number such as 0xff8000, whose bytes are its red, green and blue.
pub type Rgb = Int where 0 <= it <= 0xff_ffff

pub fn Color.rgb(packed: Rgb) -> Color {
  claim result.red * 0x1_0000 + result.green * 0x100 + result.blue == packed

  Color { red: u8(packed >> 16), green: u8((packed >> 8) & 0xff), blue: u8(packed & 0xff) }
}

pub Color is Shown {
  fn text(self) -> Text { "#{@red.hex(2)}{@green.hex(2)}{@blue.hex(2)}" }
}

// Returns the color that's a fraction of the way to the target, channel by channel.
pub fn Color.toward(self, target: Color, fraction: Fraction) -> Color {
  claim is_nearest(result, self, target, fraction)

  Color {
    red: fixed.nearest_value(@red, target.red, fraction),
    green: fixed.nearest_value(@green, target.green, fraction),
    blue: fixed.nearest_value(@blue, target.blue, fraction),
  }
}

// Whether each channel is the nearest whole value to the point that's a fraction of the way along.
pub spec fn is_nearest(shown: Color, start: Color, target: Color, fraction: Int) -> Bool {
  fixed.is_nearest(shown.red, start.red, target.red, fraction)
    and fixed.is_nearest(shown.green, start.green, target.green, fraction)
    and fixed.is_nearest(shown.blue, start.blue, target.blue, fraction)
}
