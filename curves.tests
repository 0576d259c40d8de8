import ./palette_fade { Color, Fade }

fn at_quarters(curve: fn(Fraction) -> Int) -> List<Int> {
  List.filled_by(5, quarter => curve(quarter * one / 4))
}

expect at_quarters(linear) == [0, 16384, 32768, 49152, 65536]
expect at_quarters(ease_in) == [0, 4096, 16384, 36864, 65536]
expect at_quarters(ease_out) == [0, 28672, 49152, 61440, 65536]
expect at_quarters(ease_in_out) == [0, 10240, 32768, 55296, 65536]

// These floats are exact, since they need at most 50 bits.
test "each curve is its formula at every progress" {
  for progress in 0..=one {
    t = F64(progress) / 65536.0
    expect linear(progress) == progress
    expect F64(ease_in(progress)) == (t * t * 65536.0).floor()
    expect F64(ease_out(progress)) == ((2.0 * t - t * t) * 65536.0).ceil()
    expect F64(ease_in_out(progress)) == ((3.0 * t * t - 2.0 * t * t * t) * 65536.0).floor()
  }
}

test "no curve ever turns back" {
  for progress in 0..one {
    expect linear(progress) <= linear(progress + 1)
    expect ease_in(progress) <= ease_in(progress + 1)
    expect ease_out(progress) <= ease_out(progress + 1)
    expect ease_in_out(progress) <= ease_in_out(progress + 1)
  }
}

test "a curve can be passed to a fade by its name" {
  fade = Fade { start: [Color.rgb(0)], target: [Color.rgb(0x400000)], frame_count: 4, entries: [0] }
  expect fade.plan(ease_in).frames.map(frame => frame.palette[0].red) == [0, 4, 16, 36, 64]
}
