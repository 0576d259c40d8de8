// A function that takes or stores a curve is proved for the curves that the package gives it. So
// these give it stand-ins, which between them cover any curve that an author could write.

part of proved

// Frame n of N has n × 65,536 / N, rounded up, but never more than 65,535.
spec fn progress_of(number: Int, frame_count: Int) -> Int {
  require frame_count > 0

  min((number * 65_536 + frame_count - 1) / frame_count, 65_535)
}

// Every curve whose answer depends only on the progress is some table of answers.
pub type AnyTable = List<Int> where it.size == one + 1

pub fn plan_with_any_table(fade: Fade, answers: AnyTable, levels: [u8]) -> Plan fails Problem {
  claim succeeds == fade.is_valid()

  // Each frame uses the curve's answer for that frame's progress.
  claim if succeeds {
    every number in 1..fade.frame_count {
      result.frames[number].requested == answers[progress_of(number, fade.frame_count)]
    }
  }

  // No more colors are worked out than the plan holds, however often an entry is listed.
  claim if succeeds {
    Levels.color_at.calls.size <= (fade.frame_count + 1) * fade.start.size
  }

  // The code's progress is the one that's specified.
  prove if fade.is_valid() {
    every number in 1..fade.frame_count {
      palette_fade.progress_at(number, fade.frame_count) == progress_of(number, fade.frame_count)
    }
  }

  fade.plan(progress => answers[progress], levels)
}

// Any other curve reads a port, and may give a different answer each time that it's asked.
pub port AnyCurve {
  at(progress: Fraction) readonly -> Int
}

pub fn plan_with_any_answers(fade: Fade, levels: [u8]) -> Plan fails Problem {
  claim terminates
  claim succeeds == fade.is_valid()
  claim if not fade.is_valid() { AnyCurve.at never called }

  // The curve is asked once for each frame in between, in order, and that frame uses its answer.
  claim if succeeds { AnyCurve.at.calls.size == fade.frame_count - 1 }
  claim if succeeds {
    every earlier, call in AnyCurve.at.calls {
      call.args.progress == progress_of(earlier + 1, fade.frame_count)
        and call.result == result.frames[earlier + 1].requested
    }
  }

  // The plain lookup in a table with a value for each frame finds that frame's own step.
  claim if succeeds and fade.frame_count <= 65_536 {
    every earlier, call in AnyCurve.at.calls {
      call.args.progress * fade.frame_count / one == earlier + 1
    }
  }

  // However long the fade is, no frame in between is taken for the first or the final one.
  claim every call in AnyCurve.at.calls { 0 < call.args.progress < one }

  fade.plan(progress => AnyCurve.at(progress), levels)
}

// A call of a cue's curve is proved for the functions that the package stores in a cue. Such a
// function can't use a port, so it's always some table of answers, and this stands for them all.
pub fn with_any_table(cue: Cue, answers: AnyTable) -> Cue {
  Cue { ..cue, curve: answer_in(_, answers) }
}

fn answer_in(progress: Fraction, answers: AnyTable) -> Int { answers[progress] }

// Planning a timeline ends, whichever tables its cues have.
pub fn plan_any_timeline(timeline: Timeline, levels: [u8]) -> TimelinePlan fails TimelineProblem {
  claim terminates

  timeline.plan(levels)
}
