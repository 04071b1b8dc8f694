// The state of one watch, from its storm to its report.
import router
import widgets/dialog
import ./arcs { Degrees }
import ./background
import ./clouds { Sky }
import ./kept
import ./kinds { Result }
import ./logbook
import ./panorama
import ./porthole { Porthole }
import ./progress { Progress, storm_count }
import ./round { Answer }
import ./spectrum { Hue }
import ./turns

// How long a window or a report takes to settle, once it has come up.
const settling_time = 350ms

// How long a paused watch waits before its latest answer stands.
const pause_time = 1200ms

// The wide sky's pixels, without and with its bows.
pub data Scene { plain: Sky, shown: List<u8> }

pub live storm = kept.current.storm
pub live kind = kept.current.kind
pub live phase = kept.current.phase
pub live marks = kept.current.marks()
pub live said_yes = kept.current.said_yes
pub live can_take_back = kept.current.can_take_back
pub live is_all_answered = kept.current.is_all_answered()
pub live strength = kept.current.strength()
pub live is_unfinished = kept.current.is_begun() and @phase != :report
pub var scene: Scene? = none

// The waiting window's number, from 0. The last window stays, shut, until its answer stands.
pub live window_number = min(@said_yes.size, @kind.window_count - 1)

// The waiting window's color, if this is a color watch.
pub live hue = @kind.hue_at(@window_number)

// The round knows whether the waiting window has a bow. It's private, so that a view is told that
// only by the window's pixels, and can't give it away.
live windows = turns.round_of(@storm, @hue, @said_yes)
pub live waiting_pixels = Porthole(@storm, @said_yes.size).pixels(@windows.bow(), hue: @hue)

pub live result: Result? = if @phase == :report { @kind.result(@storm, @said_yes) } else { none }

pub fn answers_in(round_hue: Hue?) -> List<Answer> {
  turns.round_of(@storm, round_hue, @said_yes).answers
}

// A press that comes now was probably meant for the window before.
pub live is_settling = settle.running

// A window is shut while it settles. A second press can't answer one unseen, and its cloud can't be
// compared with the last.
pub live is_shut = @is_settling or kept.current.is_paused()

task paint_scene {
  restart on @storm

  number = @storm
  @scene = await background.compute(() => {
    plain = panorama.plain(number)
    Scene { plain, shown: panorama.with_bows(plain.bytes, number) }
  })
}

// A page comes back by a reload, or else by Back, which can wake it after the watch has gone on.
task come_back {
  loop {
    if @can_take_back { let_stand() }
    if @phase == :looking { settle() }
    await Window.wait_for(["pageshow"])
    storm_left = @storm
    ask_to_start_over.stop()
    kept.catch_up()
    if @storm != storm_left { @scene = none }
  }
}

// Closing the tab ends the watch.
task guard_unfinished_watch {
  run while @is_unfinished

  await router.ask_before_leaving("Leave this watch unfinished?")
}

pub fn give_up() {
  lost = if @kind.has_marks { "marks and answers" } else { "answers" }
  ask_to_start_over(Prompt {
    title: "Give up this watch?",
    detail: "Your {lost} will be lost, and nothing will go in your logbook.",
    accept: "Give up",
    decline: "Keep watching",
  })
}

pub fn leave_report() {
  ask_to_start_over(Prompt {
    title: "Start another storm?",
    detail: "This report can't be opened again.",
    accept: "Start another storm",
    decline: "Keep the report",
  })
}

data Prompt { title: Text, detail: Text, accept: Text, decline: Text }

action ask_to_start_over(prompt: Prompt) {
  skip if running

  is_sure = await dialog.confirm(
    prompt.title,
    detail: prompt.detail,
    accept: prompt.accept,
    decline: prompt.decline,
    is_destructive: true,
  )

  if is_sure { start_over() }
}

// This is public only so that a claim in app.stet can name it.
pub fn start_over() {
  // This can be any storm but the one that has just been revealed.
  next = (@storm + 1 + Random.below(storm_count - 1)) % storm_count
  kept.change(it => it = Progress(next))
  @scene = none
}

pub fn choose_colors() { kept.change(it => it.choose_colors()) }
pub fn move_mark(place: Degrees) { kept.change(it => it.move_mark(place)) }
pub fn go_back() { kept.change(it => it.go_back()) }

pub fn go_on() {
  kept.change(it => it.go_on())
  if @phase == :looking { settle() }
}

pub fn answer(says_yes: Bool) {
  if @is_shut or ask_to_start_over.running { return }
  kept.change(it => it.answer(says_yes))
  settle()
  if kept.current.is_paused() { let_stand_after_pause() }
}

pub fn take_back() {
  if not @can_take_back or ask_to_start_over.running { return }
  kept.change(it => it.take_back())
  settle()
}

action settle() {
  restart if running

  await sleep(settling_time)
}

action let_stand_after_pause() {
  restart if running

  await sleep(pause_time)
  if kept.current.is_paused() { let_stand() }
}

// This is public only so that a claim in app.stet can name it.
pub fn let_stand() {
  is_finished = kept.change(it => it.let_stand())
  if is_finished {
    settle()
    logbook.record(@result else panic("a finished watch has no result"))
  }
}
