// The request and the fraction that had been reached, and then the fraction that's used.
test correct {
  -1, 0        => 0
  499, 500     => 500
  501, 500     => 501
  one + 1, 500 => one
  one - 1, one => one
}

expect Correction.between(499, 500) == :held
expect Correction.between(500, 500) == :obeyed
expect Correction.between(one + 1, one) == :capped
