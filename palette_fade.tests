const black = Color.rgb(0x000000)
const white = Color.rgb(0xffffff)

fn black_to_white(frame_count: Int) -> Fade {
  Fade { start: [black], target: [white], frame_count, entries: [0] }
}

test "palettes of different sizes are refused" {
  expect Fade { ..black_to_white(4), target: [white, white] }.check() fails :sizes_differ(1, 2)
  expect Fade { ..black_to_white(4), target: [] }.check() fails :sizes_differ(1, 0)
}

test "a fade has at least one frame after frame zero, and few enough to count" {
  black_to_white(each(1, max_frame_count)).check()
  count = each(0, -1, Int.min_value(), max_frame_count + 1, Int.max_value())
  expect black_to_white(count).check() fails Problem.bad_frame_count(refused) and refused == count
}

test "an entry outside the palette is refused" {
  expect Fade { ..black_to_white(4), entries: [0, 1] }.check() fails :no_such_entry(1)
  expect Fade { ..black_to_white(4), entries: [-1, 0] }.check() fails :no_such_entry(-1)
}

test "a problem says what to change" {
  expect "{Problem.sizes_differ(16, 4)}" == "the start palette's size is 16, but the target's is 4"
  expect "{Problem.no_such_entry(256)}" == "the palettes have no entry 256"
  expect "{Problem.bad_frame_count(0)}"
    == "the frame count is 0, but has to be from 1 to 140737488355327"
}
