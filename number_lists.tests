expect marks([2, 0, 2], 4) == [true, false, true, false]
expect once_each([2, 0, 2], 4) == [0, 2]
expect once_each([], 0).is_empty()
