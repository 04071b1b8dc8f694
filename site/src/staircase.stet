// The staircase decides how strong the next bow is. It steps down after a run of right answers, and
// back up after any mistake, so it settles near the edge of someone's sight.

pub const brightest = 24
const last_rung = 7

// The most that a bow changes a pixel's red, green or blue, each of which runs from 0 to 255.
pub type Strength = Int where 1 <= it <= brightest
type Rung = Int where 0 <= it <= last_rung

// The eye judges by ratios, so each rung is about two thirds of the one above.
table strength_at(rung: Rung) -> Strength {
  0    => brightest
  1    => 14
  2    => 9
  3    => 6
  4    => 4
  5    => 3
  6    => 2
  else => 1
}

pub fn strengths() -> List<Strength> { List.filled_by(last_rung + 1, rung => strength_at(rung)) }

// The four ways that a window can be answered.
pub table Outcome | has_bow: Bool | said_yes: Bool {
  found           | true          | true
  missed          | true          | false
  imagined        | false         | true
  dismissed       | false         | false
}

pub fn Outcome.of(has_bow: Bool, said_yes: Bool) -> Outcome {
  claim result.has_bow == has_bow and result.said_yes == said_yes
  claim (result == :found) == (has_bow and said_yes)
  claim (result == :imagined) == (said_yes and not has_bow)

  match (has_bow, said_yes) {
    (true, true) => :found
    (true, false) => :missed
    (false, true) => :imagined
    (false, false) => :dismissed
  }
}

pub fn Outcome.is_right(self) -> Bool {
  claim result == (self == :found or self == :dismissed)

  @has_bow == @said_yes
}

// `run` is the kind of right answer that has been given since the last step or mistake, if any.
pub type Staircase { rung: Rung = 0, pub readonly run: Outcome? = none }
  claim @run is none or @run == :found or @run == :dismissed

pub fn Staircase.new() -> Staircase {
  claim result.strength() == brightest and result.run is none

  Staircase {}
}

pub fn Staircase.strength(self) -> Strength { strength_at(@rung) }

// A run has to hold both a bow that was found and an empty window that was dismissed. Someone who
// always gives the same answer is often right twice in a row, but never in both ways.
pub fn Staircase.record(edit self, outcome: Outcome) {
  spec completes_run = outcome.is_right() and old @run is not none and old @run != outcome
  claim (@strength() < old @strength()) == (completes_run and old @strength() > 1)
  claim (@strength() > old @strength()) == (not outcome.is_right() and old @strength() < brightest)
  claim @run == if outcome.is_right() and not completes_run { some(outcome) } else { none }

  if not outcome.is_right() {
    @rung = max(@rung - 1, 0)
    @run = none
  } else if @run is some(earlier) and earlier != outcome {
    @rung = min(@rung + 1, last_rung)
    @run = none
  } else {
    @run = outcome
  }
}
