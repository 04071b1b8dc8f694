// The state of one watch, from its storm to its report.
import router
import widgets/dialog
import ./arcs { Degrees }
import ./background
import ./clouds { Sky }
import ./comparison
import ./kept
import ./logbook { Result }
import ./panorama
import ./porthole { Porthole }
import ./progress { Progress, storm_count }
import ./round { Answer }
import ./scoring
import ./spectrum { Hue }
import ./turns

// How long a paused watch waits before its latest answer stands.
const pause_time = 1200ms

// The wide sky's pixels, without and with its bows.
pub data Scene { plain: Sky, shown: List<u8> }

pub live storm = kept.current.storm
pub live kind = kept.current.kind
pub live phase = kept.current.phase
pub live marks = kept.current.marks()
pub live said_yes = kept.current.said_yes
pub live can_take_back = kept.current.can_take_back
pub live is_all_answered = kept.current.is_all_answered()
pub live strength = kept.current.strength()
pub live is_unfinished = kept.current.is_begun() and @phase != :report
pub var scene: Scene? = none

// The waiting window's number, from 0. The last window stays, shut, until its answer stands.
pub live window_number = min(@said_yes.size, @kind.window_count - 1)

// The waiting window's color, if this is a color watch.
pub live hue = @kind.hue_at(@window_number)

// The round knows whether the waiting window has a bow. It's private, so that a view is told that
// only by the window's pixels, and can't give it away.
live windows = turns.round_of(@storm, @hue, @said_yes)
pub live waiting_pixels = Porthole(@storm, @said_yes.size).pixels(@windows.bow(), hue: @hue)

pub live result: Result? = match (@phase, @kind) {
  (:report, :usual) => :usual(scoring.assess(@windows))
  (:report, :colors) => :colors(comparison.compare(@storm, @said_yes))
  else => none
}

pub fn answers_in(round_hue: Hue?) -> List<Answer> {
  turns.round_of(@storm, round_hue, @said_yes).answers
}

// Each window is shut for a moment before it opens. A second press can't answer one unseen, and its
// cloud can't be compared with the last.
pub live is_shut = open_window.running or kept.current.is_paused()

task paint_scene {
  restart on @storm

  number = @storm
  @scene = await background.compute(() => {
    plain = panorama.plain(number)
    Scene { plain, shown: panorama.with_bows(plain.bytes, number) }
  })
}

// A page comes back by a reload, or else by Back, which can wake it after the watch has gone on.
task come_back {
  loop {
    if @can_take_back { let_stand() }
    if @phase == :looking { open_window() }
    await Window.wait_for(["pageshow"])
    storm_left = @storm
    give_up.stop()
    leave_report.stop()
    kept.catch_up()
    if @storm != storm_left { @scene = none }
  }
}

// Closing the tab ends the watch.
task guard_unfinished_watch {
  run while @is_unfinished

  await router.ask_before_leaving("Leave this watch unfinished?")
}

pub fn start_over() {
  // This can be any storm but the one that has just been revealed.
  next = (@storm + 1 + Random.below(storm_count - 1)) % storm_count
  kept.change(it => it = Progress(next))
  @scene = none
}

pub action give_up() {
  skip if running

  lost = if @kind == :usual { "marks and answers" } else { "answers" }
  is_sure = await dialog.confirm(
    "Give up this watch?",
    detail: "Your {lost} will be lost, and nothing will go in your logbook.",
    accept: "Give up",
    decline: "Keep watching",
    is_destructive: true,
  )

  if is_sure { start_over() }
}

pub action leave_report() {
  skip if running

  is_sure = await dialog.confirm(
    "Start another storm?",
    detail: "This report can't be opened again.",
    accept: "Start another storm",
    decline: "Keep the report",
    is_destructive: true,
  )

  if is_sure { start_over() }
}

pub fn choose_colors() { kept.change(it => it.choose_colors()) }
pub fn move_mark(place: Degrees) { kept.change(it => it.move_mark(place)) }
pub fn go_back() { kept.change(it => it.go_back()) }

pub fn go_on() {
  kept.change(it => it.go_on())
  if @phase == :looking { open_window() }
}

pub fn answer(says_yes: Bool) {
  if @is_shut or give_up.running { return }
  kept.change(it => it.answer(says_yes))
  open_window()
  if kept.current.is_paused() { pause() }
}

pub fn take_back() {
  if not @can_take_back or give_up.running { return }
  kept.change(it => it.take_back())
  open_window()
}

action pause() {
  restart if running

  await sleep(pause_time)
  if kept.current.is_paused() { let_stand() }
}

pub fn let_stand() {
  is_finished = kept.change(it => it.let_stand())
  if is_finished {
    open_window()  // A late tap that was meant for the last window mustn't land on the report.
    logbook.record(@result else panic("a finished watch has no result"))
  }
}

action open_window() {
  restart if running

  await sleep(350ms)
}
