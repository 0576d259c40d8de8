// The proofs that need a stand-in for an author's curve, or compare several plans or frames. The
// package's users can't import them. The other rules are claimed beside the code, and the main ones
// are on the types Plan and TimelinePlan.
//
// proved/any_curve.stet stands in for any curve that an author could write.
// - `plan_with_any_answers`: when a single fade's curve is asked, and that planning it ends.
// - `plan_with_any_table`: each frame uses its own answer, and repeated entries add no work.
// - `with_any_table` and `plan_any_timeline`: a cue may have any curve, and planning still ends.
//
// proved/cue_as_fade.stet matches a cue to its single fade.
// - `single_fade_for`: they have the same colors, and are held and capped on the same frames.
//
// proved/levels.stet has the rules about levels.
// - `plan_fade_twice` and `plan_timeline_twice`: their order, and any repeats, make no difference.
// - `plan_fade_for_machine` and `timeline_stays_on_levels`: a fade between levels keeps to them.
//
// proved/lemmas.stet has what those last two files share.
//
// allow(not-assumed): no importer can call these, and some are about curves that importers store.

// These can't be in proofs/, since publishing refuses a `proved require` there.
part proved/any_curve, proved/cue_as_fade, proved/levels, proved/lemmas

import ./level_lists { Levels }
import ./palette_fade { Color, Fade, Fraction, Plan, Problem, one }
import ./timelines { Cue, Timeline, TimelinePlan, TimelineProblem }
