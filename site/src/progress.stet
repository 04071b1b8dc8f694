// All that a watcher has done in one watch. Everything that's shown or measured follows from it.
import json { Json }
import ./arcs { Bow, Degrees }
import ./turns { Kind }

pub const storm_count = 1_000_000

// The storm's number seeds everything that's computed for it.
pub type Storm = Int where 0 <= it < storm_count

pub type Phase = welcome | following(Bow) | briefing | looking | report

// A bow has no mark until its marker has been moved. `said_yes` has each answer so far. Older
// pages kept no `kind`, and had only the usual one.
pub type Progress {
  pub readonly storm: Storm,
  pub readonly phase: Phase,
  inner_mark: Degrees?,
  outer_mark: Degrees?,
  pub readonly said_yes: List<Bool>,
  pub readonly kind: Kind = :usual,
}
  // The parts of a watch are taken in order, and the report comes with the last answer.
  claim match @phase {
    :welcome => @inner_mark is none and @said_yes.is_empty()
    :following(bow) => (bow == :inner or @inner_mark is not none) and @said_yes.is_empty()
    :briefing => @said_yes.is_empty()
    :looking => @said_yes.size < @kind.window_count
    :report => @said_yes.size == @kind.window_count
  }
  // A usual watch marks both bows before its briefing. A color watch starts there, and marks none.
  claim match (@kind, @phase) {
    (:usual, :welcome | :following(_)) => true
    (:usual, _) => @outer_mark is not none
    (:colors, :welcome | :following(_)) => false
    (:colors, _) => @inner_mark is none
  }
  claim if @outer_mark is not none { @inner_mark is not none }

Progress is Json { is_saved = true }

pub fn Progress.new(storm: Storm) -> Progress {
  Progress {
    storm,
    phase: :welcome,
    inner_mark: none,
    outer_mark: none,
    said_yes: [],
    kind: :usual,
  }
}

// A usual watch begins with its first mark, and a color watch with its first window.
pub fn Progress.is_begun(self) -> Bool { @inner_mark is not none or @phase is :looking | :report }

pub fn Progress.marks(self) -> Map<Bow, Degrees> {
  var marks = Map<Bow, Degrees>()
  if @inner_mark is some(place) { marks[:inner] = place }
  if @outer_mark is some(place) { marks[:outer] = place }
  marks
}

pub fn Progress.move_mark(edit self, place: Degrees) {
  claim self == Progress { ..old self, inner_mark: @inner_mark, outer_mark: @outer_mark }

  match @phase {
    :following(:inner) => @inner_mark = place
    :following(:outer) => @outer_mark = place
    else => {}
  }
}

// Leaves the opening screen for a color watch's briefing.
pub fn Progress.choose_colors(edit self) {
  claim self
    == if old @phase == :welcome {
      Progress { ..old self, phase: :briefing, kind: :colors }
    } else {
      old self
    }

  if @phase != :welcome { return }
  @kind = :colors
  @phase = :briefing
}

// Goes to the next screen, as far as the first window. A bow has to be marked before it's left.
pub fn Progress.go_on(edit self) {
  claim self == Progress { ..old self, phase: @phase }

  @phase = match @phase {
    :welcome => :following(:inner)
    :following(:inner) if @inner_mark is not none => :following(:outer)
    :following(:outer) if @outer_mark is not none => :briefing
    :briefing => :looking
    else => return
  }
}

pub fn Progress.go_back(edit self) {
  claim self == Progress { ..old self, phase: @phase, kind: @kind }
  claim @kind == old @kind or @phase == :welcome

  match (@kind, @phase) {
    (:usual, :following(:outer)) => @phase = :following(:inner)
    (:usual, :briefing) => @phase = :following(:outer)
    (:colors, :briefing) => self = Progress(@storm)
    else => {}
  }
}

// Returns true if this answer finished the watch.
pub fn Progress.answer(edit self, says_yes: Bool) -> Bool {
  claim if old @phase == :looking {
    @said_yes == old @said_yes + [says_yes]
  } else {
    self == old self
  }

  claim self == Progress { ..old self, phase: @phase, said_yes: @said_yes }
  claim result
    == (@said_yes.size > old @said_yes.size
      and @said_yes.size == if @kind == :usual { 40 } else { 120 })

  if @phase != :looking { return false }
  @said_yes.push(says_yes)
  if @said_yes.size == @kind.window_count { @phase = :report }
  @phase == :report
}

// Nothing is kept until the watch has begun.
pub fn Progress.to_keep(self) -> Text? {
  claim (result is none) == match @kind {
    :usual => @inner_mark is none and @outer_mark is none
    :colors => @phase == :briefing
  }

  if @is_begun() { json.encode(self) } else { none }
}

// Reading checks the type's claims, so this is none unless a real watch could have left `text`.
pub fn Progress.from_kept(text: Text?) -> Progress? {
  progress = try json.try_decode<Progress>(try text)
  if progress.is_begun() { progress } else { none }
}

// A reload changes nothing.
pub proof fn comes_back_the_same(progress: Progress) {
  claim if progress.to_keep() is some(text) { Progress.from_kept(text) == progress }
}
