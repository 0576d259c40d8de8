// Which timelines are refused, and why.

part of timelines

// Why a timeline can't be planned. `bad_cue` has the cue's number, and `too_large` is as for a
// single fade. `clash` has a cue, the one listed before it that it clashes with, and an entry that
// they share.
pub type TimelineProblem =
  | bad_frame_count(Int)
  | bad_cue(Int, CueProblem)
  | too_large(i128, Int)
  | clash(Int, Int, Int)

// What's wrong with a cue. `outside_timeline` has the cue's beginning frame, its last frame, which
// may not fit in an Int, and the timeline's final frame.
pub type CueProblem =
  | sizes_differ(Int, Int)
  | bad_frame_count(Int)
  | outside_timeline(Int, i128, Int)
  | no_such_entry(Int)

pub TimelineProblem is Shown {
  fn text(self) -> Text {
    match self {
      :bad_frame_count(count) => "{Problem.bad_frame_count(count)}"
      :bad_cue(number, problem) => "cue {number}: {problem}"
      :too_large(count, limit) => "{Problem.too_large(count, limit)}"
      :clash(later, earlier, entry) => "cue {later} clashes with cue {earlier} on entry {entry}"
    }
  }
}

pub CueProblem is Shown {
  fn text(self) -> Text {
    match self {
      :sizes_differ(start, target) => "{Problem.sizes_differ(start, target)}"
      :bad_frame_count(count) => "{Problem.bad_frame_count(count)}"
      :outside_timeline(begin, _, _) if begin < 0 =>
        "it begins on frame {begin}, before the timeline's frame 0"
      :outside_timeline(begin, end, final) =>
        "it runs from frame {begin} to {end}, past the timeline's final frame, {final}"
      :no_such_entry(entry) => "{Problem.no_such_entry(entry)}"
    }
  }
}

// Fails if the timeline can't be planned. Planning makes this check too.
pub fn Timeline.check(self) fails TimelineProblem {
  claim succeeds == @is_valid()
  claim if fails problem { @is_first_problem(problem) }
  claim Cue.ask never called

  if not (1 <= @frame_count <= max_frame_count) { fail :bad_frame_count(@frame_count) }
  for number, cue in @cues {
    if @problem_with(cue) is some(problem) { fail :bad_cue(number, problem) }
  }

  color_count = i128(@frame_count + 1) * @start.size
  if color_count > max_color_count { fail :too_large(color_count, max_color_count) }

  if @has_clash(@cues.size) { @check_against_earlier(@first_to_clash()) }
}

pub spec fn Timeline.is_valid(self) -> Bool {
  @is_well_formed()
    and (@frame_count + 1) * @start.size <= 100_000_000
    and @is_clash_free(@cues.size)
}

pub spec fn Timeline.is_well_formed(self) -> Bool {
  1 <= @frame_count <= 1_000_000 and every cue in @cues { @admits(cue) }
}

pub spec fn Timeline.admits(self, cue: Cue) -> Bool {
  cue.target.size == @start.size
    and 1 <= cue.frame_count <= 1_000_000
    and 0 <= cue.begin
    and cue.begin + cue.frame_count <= @frame_count
    and every entry in cue.entries { 0 <= entry < @start.size }
}

// Whether no two of the first `count` cues clash.
pub spec fn Timeline.is_clash_free(self, count: Int) -> Bool {
  every later in 0..min(count, @cues.size) {
    every earlier in 0..later { not clash(@cues[later], @cues[earlier]) }
  }
}

// Whether two cues share an entry, and more than one frame.
pub spec fn clash(a: Cue, b: Cue) -> Bool {
  max(a.begin, b.begin) < min(a.begin + a.frame_count, b.begin + b.frame_count)
    and any entry in a.entries { b.entries.has(entry) }
}

// Whether a problem is the one to report: the frame count comes first, then the first bad cue, then
// the plan's size, and then the first cue that clashes with one before it.
pub spec fn Timeline.is_first_problem(self, problem: TimelineProblem) -> Bool {
  if @frame_count < 1 or @frame_count > 1_000_000 {
    problem is :bad_frame_count(count) and count == @frame_count
  } else if not @is_well_formed() {
    problem is :bad_cue(number, cue_problem)
      and 0 <= number < @cues.size
      and not @admits(@cues[number])
      and @is_first_problem_with(@cues[number], cue_problem)
      and every earlier in 0..number { @admits(@cues[earlier]) }
  } else if (@frame_count + 1) * @start.size > 100_000_000 {
    problem is :too_large(count, limit)
      and count == (@frame_count + 1) * @start.size
      and limit == 100_000_000
  } else {
    problem is :clash(later, earlier, entry)
      and @is_clash_free(later)
      and @is_first_clash_of(later, earlier, entry)
  }
}

pub spec fn Timeline.is_first_problem_with(self, cue: Cue, problem: CueProblem) -> Bool {
  if cue.target.size != @start.size {
    problem is :sizes_differ(start, target) and start == @start.size and target == cue.target.size
  } else if cue.frame_count < 1 or cue.frame_count > 1_000_000 {
    problem is :bad_frame_count(count) and count == cue.frame_count
  } else if cue.begin < 0 or cue.begin + cue.frame_count > @frame_count {
    problem is :outside_timeline(begin, end, final)
      and begin == cue.begin
      and end == cue.begin + cue.frame_count
      and final == @frame_count
  } else {
    problem is :no_such_entry(entry)
      and cue.entries.first_where(listed => listed < 0 or listed >= @start.size) is some(first)
      and entry == first
  }
}

// Whether `earlier` is the first cue that `later` clashes with, and `entry` the lowest they share.
pub spec fn Timeline.is_first_clash_of(self, later: Int, earlier: Int, entry: Int) -> Bool {
  0 <= earlier < later < @cues.size
    and clash(@cues[later], @cues[earlier])
    and (every other in 0..earlier { not clash(@cues[later], @cues[other]) })
    and @cues[later].entries.has(entry)
    and @cues[earlier].entries.has(entry)
    and every other in @cues[earlier].entries {
      other >= entry or not @cues[later].entries.has(other)
    }
}

fn Timeline.problem_with(self, cue: Cue) -> CueProblem? {
  claim (result is none) == @admits(cue)
  claim if result is some(problem) { @is_first_problem_with(cue, problem) }

  if cue.target.size != @start.size { return :sizes_differ(@start.size, cue.target.size) }
  if not (1 <= cue.frame_count <= max_frame_count) { return :bad_frame_count(cue.frame_count) }

  end = i128(cue.begin) + cue.frame_count
  if cue.begin < 0 or end > @frame_count { return :outside_timeline(cue.begin, end, @frame_count) }

  for entry in cue.entries {
    if not (0 <= entry < @start.size) { return :no_such_entry(entry) }
  }

  none
}

// Whether any two of the first `count` cues clash. It takes them in order of time, since a long
// show has too many cues to compare every pair.
fn Timeline.has_clash(self, count: Size) -> Bool {
  proved require @is_well_formed() and count <= @cues.size
  claim result == not @is_clash_free(count)

  var busy_until = List.filled(@start.size, u32(0))
  order = @in_time_order(count)
  for done, number in order {
    invariant every at in 0..done {
      every entry in @cues[order[at]].entries { @cues[order[at]].end() <= busy_until[entry] }
    }

    invariant every entry, end in busy_until {
      end == 0 or any at in 0..done {
        @cues[order[at]].entries.has(entry) and @cues[order[at]].end() == end
      }
    }

    invariant every later in 0..done {
      every earlier in 0..later { not clash(@cues[order[later]], @cues[order[earlier]]) }
    }

    cue = @cues[number]
    if cue.entries.any(entry => busy_until[entry] > cue.begin) { return true }
    for entry in cue.entries { busy_until[entry] = u32(cue.end()) }
  }

  false
}

// Returns the numbers of the first `count` cues, in order of their beginning frames.
fn Timeline.in_time_order(self, count: Size) -> List<Int> {
  proved require count <= @cues.size
  claim every number: Int { result.has(number) == (0 <= number < count) }
  claim every later in 0..result.size {
    every earlier in 0..later {
      result[earlier] != result[later]
        and @cues[result[earlier]].begin <= @cues[result[later]].begin
    }
  }

  var pairs = List.filled_by(count, number => (@cues[number].begin, number))
  pairs.sort_by_int(pair => pair.0)
  pairs.map(pair => pair.1)
}

// Returns the first cue that clashes with one listed before it, by a binary search.
fn Timeline.first_to_clash(self) -> Int {
  proved require @is_well_formed() and not @is_clash_free(@cues.size)
  claim 0 <= result < @cues.size and @is_clash_free(result) and not @is_clash_free(result + 1)

  var low = 0, high = @cues.size
  while high - low > 1 {
    invariant 0 <= low < high <= @cues.size and @is_clash_free(low) and not @is_clash_free(high)

    middle = (low + high) / 2
    if @has_clash(middle) { high = middle } else { low = middle }
  }

  low
}

// Fails if a cue clashes with one that's listed before it.
fn Timeline.check_against_earlier(self, later: Int) fails TimelineProblem {
  proved require @is_well_formed() and 0 <= later < @cues.size
  claim succeeds == every earlier in 0..later { not clash(@cues[later], @cues[earlier]) }
  claim if fails problem {
    problem is :clash(number, earlier, entry)
      and number == later
      and @is_first_clash_of(later, earlier, entry)
  }

  cue = @cues[later]
  is_listed = number_lists.marks(cue.entries, @start.size)
  for earlier in 0..later {
    other = @cues[earlier]
    if other.end() <= cue.begin or cue.end() <= other.begin { continue }
    if other.entries.filter(entry => is_listed[entry]).min() is some(lowest) {
      fail :clash(later, earlier, lowest)
    }
  }
}
