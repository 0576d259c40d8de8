// Holding and capping, which keep a single fade or a cue on course whatever its curve answers.
import ./fixed { Fraction, one }

// Returns how far a fade goes when its curve requests this much. It's held at the fraction that it
// had already reached, and capped at `one`.
pub inline fn correct(requested: Int, reached: Fraction) -> Fraction {
  claim is_corrected(result, requested, reached)

  requested.clamp(reached, one)
}

// Whether a fraction goes as far as was requested, short of turning back or passing the end.
pub spec fn is_corrected(fraction: Int, requested: Int, reached: Int) -> Bool {
  fraction == min(max(requested, reached), one)
}

// What was done with a curve's answer, and how a listing notes it.
pub table Correction | note: Str {
  obeyed             | ""
  held               | "held"
  capped             | "capped"
}

// Says what `correct` did, if it turned this request into this fraction.
pub inline fn Correction.between(requested: Int, fraction: Fraction) -> Correction {
  if requested < fraction { :held } else if requested > fraction { :capped } else { :obeyed }
}
