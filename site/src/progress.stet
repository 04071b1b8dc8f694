// All that a watcher has done in one watch. Everything that's shown or measured follows from it.
import json { Json }
import ./arcs { Bow, Degrees }
import ./kinds { Kind }
import ./staircase { Strength }
import ./turns

pub const storm_count = 1_000_000

// The storm's number seeds everything that's computed for it.
pub type Storm = Int where 0 <= it < storm_count

pub type Phase = welcome | following(Bow) | briefing | looking | report

// A bow has no mark until its marker has been moved. `said_yes` has each answer so far, and all of
// them stand unless `can_take_back`, when the latest doesn't yet. Older pages kept neither that nor
// `kind`, and had only the usual one.
pub type Progress {
  pub readonly storm: Storm,
  pub readonly phase: Phase,
  inner_mark: Degrees?,
  outer_mark: Degrees?,
  pub readonly said_yes: List<Bool>,
  pub readonly kind: Kind = :usual,
  pub readonly can_take_back: Bool = false,
}
  // The parts of a watch are taken in order, and the report comes when the last answer stands.
  claim match @phase {
    :welcome => @inner_mark is none and @said_yes.is_empty()
    :following(bow) => (bow == :inner or @inner_mark is not none) and @said_yes.is_empty()
    :briefing => @said_yes.is_empty()
    :looking if @can_take_back => @said_yes.size <= @kind.window_count
    :looking => @said_yes.size < @kind.window_count
    :report => @said_yes.size == @kind.window_count
  }
  claim if @can_take_back { @phase == :looking and not @said_yes.is_empty() }
  // A usual watch marks both bows before its briefing. A color watch starts there, and marks none.
  claim match (@kind, @phase) {
    (:usual, :welcome | :following(_)) => true
    (:usual, _) => @outer_mark is not none
    (:colors, :welcome | :following(_)) => false
    (:colors, _) => @inner_mark is none
  }
  claim if @outer_mark is not none { @inner_mark is not none }

Progress is Json { is_saved = true }

pub fn Progress.new(storm: Storm) -> Progress {
  Progress {
    storm,
    phase: :welcome,
    inner_mark: none,
    outer_mark: none,
    said_yes: [],
    kind: :usual,
    can_take_back: false,
  }
}

// A usual watch begins with its first mark, and a color watch with its first window.
pub fn Progress.is_begun(self) -> Bool { @inner_mark is not none or @phase is :looking | :report }

pub fn Progress.marks(self) -> Map<Bow, Degrees> {
  var marks = Map<Bow, Degrees>()
  if @inner_mark is some(place) { marks[:inner] = place }
  if @outer_mark is some(place) { marks[:outer] = place }
  marks
}

pub fn Progress.move_mark(edit self, place: Degrees) {
  claim self == Progress { ..old self, inner_mark: @inner_mark, outer_mark: @outer_mark }

  match @phase {
    :following(:inner) => @inner_mark = place
    :following(:outer) => @outer_mark = place
    else => {}
  }
}

// Leaves the opening screen for a color watch's briefing.
pub fn Progress.choose_colors(edit self) {
  claim self
    == if old @phase == :welcome {
      Progress { ..old self, phase: :briefing, kind: :colors }
    } else {
      old self
    }

  if @phase != :welcome { return }
  @kind = :colors
  @phase = :briefing
}

// Goes to the next screen, as far as the first window. A bow has to be marked before it's left.
pub fn Progress.go_on(edit self) {
  claim self == Progress { ..old self, phase: @phase }
  claim if old @phase == :report { self == old self }

  @phase = match @phase {
    :welcome => :following(:inner)
    :following(:inner) if @inner_mark is not none => :following(:outer)
    :following(:outer) if @outer_mark is not none => :briefing
    :briefing => :looking
    else => return
  }
}

pub fn Progress.go_back(edit self) {
  claim self == Progress { ..old self, phase: @phase, kind: @kind }
  claim @kind == old @kind or @phase == :welcome
  claim if old @phase == :report { self == old self }

  match (@kind, @phase) {
    (:usual, :following(:outer)) => @phase = :following(:inner)
    (:usual, :briefing) => @phase = :following(:outer)
    (:colors, :briefing) => self = Progress(@storm)
    else => {}
  }
}

pub fn Progress.is_all_answered(self) -> Bool { @said_yes.size == @kind.window_count }

// A watch waits for its latest answer to stand if what comes next would tell whether that was
// right. The report would, and so would the strength of the same round's next bow.
pub fn Progress.is_paused(self) -> Bool {
  claim result == (@can_take_back and (@kind == :usual or @said_yes.size == 120))

  @can_take_back and (@kind.always_pauses or @is_all_answered())
}

// The strength on the ladder, which doesn't move while the watch is paused.
pub fn Progress.strength(self) -> Strength {
  claim @is_paused()
    or result == turns.round_of(@storm, @kind.hue_at(@said_yes.size), @said_yes).strength()

  number = if @is_paused() { @said_yes.size - 1 } else { @said_yes.size }
  turns.round_of(@storm, @kind.hue_at(number), @said_yes[..number]).strength()
}

pub fn Progress.answer(edit self, says_yes: Bool) {
  claim if old @phase == :looking and not (old self).is_paused() {
    @said_yes == old @said_yes + [says_yes] and @can_take_back
  } else {
    self == old self
  }

  claim self == Progress { ..old self, said_yes: @said_yes, can_take_back: @can_take_back }

  if @phase != :looking or @is_paused() { return }
  @said_yes.push(says_yes)
  @can_take_back = true
}

// Removes the latest answer and nothing else, unless it stands. The one before it does.
pub fn Progress.take_back(edit self) {
  claim if old @can_take_back {
    @said_yes == old @said_yes[..old @said_yes.size - 1]
  } else {
    self == old self
  }

  claim self == Progress { ..old self, said_yes: @said_yes, can_take_back: false }

  if not @can_take_back { return }
  _ = @said_yes.pop()
  @can_take_back = false
}

// Makes the latest answer final. Returns true if that finished the watch.
pub fn Progress.let_stand(edit self) -> Bool {
  claim result
    == (old @phase == :looking and @said_yes.size == if @kind == :usual { 40 } else { 120 })
  claim self == Progress {
    ..old self,
    phase: if result { :report } else { old @phase },
    can_take_back: false,
  }

  is_last = @can_take_back and @is_all_answered()
  @can_take_back = false
  if is_last { @phase = :report }
  is_last
}

spec fn answered(progress: Progress, says_yes: Bool) -> Progress {
  var next = progress
  next.answer(says_yes)
  next
}

spec fn taken_back(progress: Progress) -> Progress {
  var next = progress
  next.take_back()
  next
}

// Once a slip has been taken back and answered afresh, the watch is as if it had never happened.
pub proof fn slip_leaves_no_trace(progress: Progress, slip: Bool, says_yes: Bool) {
  require progress.phase == :looking and not progress.is_paused()

  claim answered(taken_back(answered(progress, slip)), says_yes) == answered(progress, says_yes)
}

// While an answer can be taken back, a yes and a no lead to the same ladder, to no report, and to
// the same next window unless that's shut. So nobody can try one to learn which is right.
pub proof fn offer_tells_nothing(progress: Progress) {
  require progress.phase == :looking and not progress.is_paused()

  spec yes = answered(progress, true)
  spec no = answered(progress, false)
  spec hue = progress.kind.hue_at(progress.said_yes.size + 1)
  claim yes.strength() == no.strength()
  claim yes.phase == :looking and no.phase == :looking
  claim (yes.is_paused() and no.is_paused())
    or turns.round_of(progress.storm, hue, yes.said_yes)
      == turns.round_of(progress.storm, hue, no.said_yes)
}

// Nothing is kept until the watch has begun.
pub fn Progress.to_keep(self) -> Text? {
  claim (result is none) == match @kind {
    :usual => @inner_mark is none and @outer_mark is none
    :colors => @phase == :briefing
  }

  if @is_begun() { json.encode(self) } else { none }
}

// Reading checks the type's claims, so this is none unless a real watch could have left `text`.
pub fn Progress.from_kept(text: Text?) -> Progress? {
  progress = try json.try_decode<Progress>(try text)
  if progress.is_begun() { progress } else { none }
}

// A reload changes nothing.
pub proof fn comes_back_the_same(progress: Progress) {
  claim if progress.to_keep() is some(text) { Progress.from_kept(text) == progress }
}
