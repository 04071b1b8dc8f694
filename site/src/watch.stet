// The state of one watch, from its storm to its report.
import router
import ./arcs { Bow, Degrees }
import ./background
import ./clouds { Sky }
import ./logbook
import ./panorama
import ./porthole { Porthole }
import ./round { Round }
import ./scoring { Assessment }

const storm_count = 1_000_000

pub type Phase = welcome | following(Bow) | briefing | looking | report(Assessment)

// The wide sky's pixels, without and with its bows.
pub data Scene { plain: Sky, shown: List<u8> }

// The storm's number seeds everything that's computed for it.
pub var storm = Random.below(storm_count)
pub var phase = Phase.welcome
pub var scene: Scene? = none

// How far each bow has been followed. A bow has no entry until its marker has been moved.
pub var marks = Map<Bow, Degrees>()

// The round knows whether the waiting window has a bow. It's private, so that a view is told that
// only by the window's pixels, and can't give it away.
var windows = Round(@storm)
pub live answers = @windows.answers
pub live strength = @windows.strength()
pub live waiting_pixels = Porthole(@storm, @answers.size).pixels(@windows.bow())

// Each window is shut for a moment before it opens. A second press can't answer one unseen, and its
// cloud can't be compared with the last.
pub live is_shut = open_window.running

task paint_scene {
  restart on @storm

  number = @storm
  @scene = await background.compute(() => {
    plain = panorama.plain(number)
    Scene { plain, shown: panorama.with_bows(plain.bytes, number) }
  })
}

// Nothing is saved until the last window has been answered.
task guard_unfinished_watch {
  run while not @marks.is_empty() and not @windows.is_over()

  await router.ask_before_leaving("Leave this watch unfinished?")
}

pub fn start_over() {
  // This can be any storm but the one that has just been revealed.
  @storm = (@storm + 1 + Random.below(storm_count - 1)) % storm_count
  @phase = :welcome
  @scene = none
  @marks = Map()
  @windows = Round(@storm)
}

pub fn follow(bow: Bow) { @phase = :following(bow) }

pub fn move_mark(place: Degrees) {
  if @phase is :following(bow) { @marks[bow] = place }
}

pub fn confirm_mark() {
  if @phase is :following(bow) and @marks.has(bow) {
    @phase = if bow == :inner { :following(:outer) } else { :briefing }
  }
}

pub fn start_looking() {
  @phase = :looking
  open_window()
}

pub fn answer(says_yes: Bool) {
  if @phase != :looking or @is_shut { return }
  @windows.answer(says_yes)
  open_window()
  if @windows.is_over() { finish() }
}

fn finish() {
  result = scoring.assess(@windows)
  @phase = :report(result)
  logbook.record(result)
}

action open_window() {
  restart if running

  await sleep(350ms)
}
