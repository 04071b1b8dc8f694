// Steps that the page tests share.
import json
import test_tabs { BoundingBox, BrowserTab, css, open_blank_tab, open_tab, wait }
import ./kinds { Kind }
import ./round { Round }
import ./scoring { Assessment }
import ./spectrum { Hue }
import ./turns

// The page's timers. A window is shut while it settles, and a new report's button is disabled. An
// answer that pauses the watch can be taken back until the pause ends. The lengths are written out
// again here, so that a change to one fails a test.
pub table Timer | length: Duration {
  settling      | 350ms
  pause         | 1200ms
}

const margin = 50ms

// These two wait until just after, and just before, the end of a timer that has just started.
pub fn wait_out(timer: Timer) { wait(timer.length + margin) }
pub fn wait_almost(timer: Timer) { wait(timer.length - margin) }

// After `wait_almost`, this waits until just after the end.
pub fn wait_the_rest() { wait(2 * margin) }

pub fn storm_of(tab: BrowserTab) -> Int {
  digits = tab.texts(css(".storm-number")).join("").strip_prefix("Storm ") else panic("no storm")
  digits.to_int() else panic("the storm has no number")
}

pub const opening = "Where does a rainbow end?"

// The numbers in the logbook, from its top.
pub fn logged(tab: BrowserTab) -> List<Text> { tab.texts(css("tbody tr > :first-child")) }

pub fn figures_shown(tab: BrowserTab) -> List<Text> { tab.texts(css(".figures dd")) }

// The verdict and its explanation, as they're read together.
pub fn verdict_words(tab: BrowserTab) -> Text { tab.texts(css(".summary hgroup")).join("") }

pub fn headline_words(tab: BrowserTab) -> Text { tab.texts(css(".headline")).join("") }

pub const caution = "The result depends on your screen, and isn't a test for color blindness."

pub fn mark_bows(tab: BrowserTab, inner: Int, outer: Int) {
  tab.click("Follow the bows")
  tab.type("Place on the inner bow", "{inner}")
  tab.click("It ends here")
  tab.type("Place on the outer bow", "{outer}")
  tab.click("It ends here")
}

// Where the bow that's being followed is marked.
pub fn place_shown(tab: BrowserTab) -> Text { tab.texts(css("output")).join("") }

pub fn open_first_window(tab: BrowserTab) {
  tab.click("Open the first window")
  wait_out(:settling)
}

pub fn at_first_window() -> BrowserTab {
  tab = open_tab("/")
  mark_bows(tab, 80, 60)
  open_first_window(tab)
  tab
}

// What's kept of a usual watch whose bows are marked at 80° and 60°.
pub fn kept_usual(phase: Str, said_yes: [Bool], storm: Int = 7) -> Text {
  json.fill(
    `{"storm":?,"phase":?,"inner_mark":80,"outer_mark":60,"said_yes":?}`,
    storm,
    phase,
    said_yes,
  )
}

// What's kept of a color watch.
pub fn kept_colors(phase: Str, said_yes: [Bool], storm: Int = 7) -> Text {
  json.fill(`{"storm":?,"phase":?,"said_yes":?,"kind":"colors"}`, storm, phase, said_yes)
}

// What's kept of each kind of watch once it has said no to all but its last window.
pub const at_last_window: List<(Kind, Text)> = [
  (:usual, kept_usual("looking", [false; 39])),
  (:colors, kept_colors("looking", [false; 119])),
]

// A logbook with one line, as an older page stored it.
pub const earlier_logbook =
  `{"entries":[{"number":7,"verdict":"sharp","limit":32,"score":66,"imagined":1}]}`

// Opens a tab that has `kept` as its watch, and waits for any window to open. With no `logbook`,
// the browser's is left as it is. A touch screen takes the test straight to Chromium, which
// loads a color watch's report much sooner than the simulated browser does.
pub fn open_kept(
  kept: Str?,
  logbook: Str? = none,
  size: (Int, Int)? = none,
  has_touch: Bool = false,
  browser: Str = "tab",
) -> BrowserTab {
  tab = open_blank_tab(browser: browser)
  if has_touch { tab.add_touch_screen() }
  if size is some((width, height)) { tab.resize(width, height) }
  if logbook is not none { tab.store(:local, "logbook", logbook) }
  tab.store(:tab, "watch", kept)
  tab.visit("/")
  wait_out(:settling)
  tab
}

// Gives the last answer of a color watch of storm 7.
pub fn at_color_report(said_yes: [Bool]) -> BrowserTab {
  tab = open_kept(kept_colors("looking", said_yes[..119]))
  finish_watch(tab, said_yes[119..], kind: :colors)
  tab
}

pub fn press_answer(tab: BrowserTab, says_yes: Bool) {
  tab.press(if says_yes { "y" } else { "n" })
}

// Answers, and waits for the next window to open, or after the last answer for the report to
// settle.
pub fn reply(tab: BrowserTab, says_yes: Bool, kind: Kind = :usual, is_last: Bool = false) {
  press_answer(tab, says_yes)
  if is_last { wait(Timer.pause.length) }
  wait_out(if kind == :usual and not is_last { :pause } else { :settling })
}

// `said_yes` has an answer for each window that's left.
pub fn finish_watch(tab: BrowserTab, said_yes: [Bool], kind: Kind = :usual) {
  for i, says_yes in said_yes {
    reply(tab, says_yes, kind: kind, is_last: i == said_yes.size - 1)
  }
}

// A report that comes back has no timer to wait out, but has its pictures to paint.
pub fn reload_report(tab: BrowserTab) {
  tab.reload()
  wait(400ms)
}

pub fn start_another_storm(tab: BrowserTab) {
  tab.click("Another storm")
  tab.click("Start another storm")
}

// Expects storm 7's report to be there, once any question has been declined.
pub fn expect_report_kept(tab: BrowserTab) {
  tab.press("escape")
  expect storm_of(tab) == 7 and tab.count(css(".verdict")) == 1 and tab.count(css("dialog")) == 0
}

pub fn color_on_page(tab: BrowserTab, target: Str, x: Int, y: Int) -> List<Int> {
  color = tab.color_at(target, F64(x) + 0.5, F64(y) + 0.5)
  [color.r, color.g, color.b]
}

pub fn color_in(bytes: [u8], width: Int, x: Int, y: Int) -> List<Int> {
  List.filled_by(3, channel => Int(bytes[3 * (y * width + x) + channel]))
}

// Expects a canvas, at its own size on the page, to hold `pixels`. A page test reads just one pixel
// at a time, so this reads `count` of them from a sequence that's scattered over the whole canvas.
// As many in a row as the canvas is high meet every row, and likewise for its columns.
pub fn expect_drawn(tab: BrowserTab, target: Str, pixels: [u8], count: Int, from: Int = 0) {
  width = tab.attribute(target, "width")?.to_int() else panic("{target} has no width")
  height = pixels.size / 3 / width
  expect tab.attribute(target, "height") == "{height}"
  for step in from..from + count {
    (x, y) = (463 * step % width, (223 * step + height / 2) % height)
    color = tab.color_at(target, F64(x) + 0.5, F64(y) + 0.5)
    expect (x, y, [color.r, color.g, color.b, color.a].list())
      == (x, y, color_in(pixels, width, x, y) + [255])
  }
}

// All that the page says, but for the key cap on "Take back", which a narrow view leaves out.
fn words_of(tab: BrowserTab) -> Text {
  tab.screen().replace("Take back: Take backBackspace", "Take back")
}

// Expects all that the page says, and every tick, to follow from the earlier answers alone. So none
// of it can tell whether the waiting window has a bow.
pub fn expect_no_hint(
  tab: BrowserTab,
  storm: Int,
  said_yes: [Bool],
  strength: Int,
  kind: Kind = :usual,
  is_on_offer: Bool = false,
) {
  color = ["red", "green", "blue"][said_yes.size % 3]
  (parts, question, windows, bow) = match kind {
    :usual => ("Follow Look Reveal", "bow in this window", 40, "bow")
    :colors => ("Look Reveal", "{color} bow here", 120, "{color} bow")
  }

  expect words_of(tab) == """
    at /
    The Last of the Rainbow {parts} Storm {storm}
    Is there any {question}?
    Window {said_yes.size + 1} of {windows}
    (A window of cloud)
    [A bow: A bowY] [Only cloud: Only cloudN]
    [Take back{if is_on_offer { "" } else { ", disabled" }}]
    If there's a {bow}, its strength is
    24\n14\n9\n6\n4\n3\n2\n1
    [Give up this watch]
    """

  expect tab.texts(css(".ladder [aria-current=true]")) == ["{strength}"]
  expect tab.count(css(".answered")) == said_yes.size
  expect tab.count(css(".yes")) == said_yes.count(said => said)
}

pub fn said_in(round: Round) -> List<Bool> { round.answers.map(answer => answer.outcome.said_yes) }

// Plays a round with no page. `says_yes` is given the round so far.
pub fn played_round(storm: Int, says_yes: fn(Round) -> Bool) -> Round {
  var round = Round(storm)
  while not round.is_over() { round.answer(says_yes(round)) }
  round
}

// Says yes to the first `found` bows, and to the last `imagined` empty windows.
pub fn assessment_with(found: Int, imagined: Int) -> Assessment {
  scoring.assess(played_round(1, round => {
    bows = round.answers.count(answer => answer.outcome.has_bow)
    empties = round.answers.size - bows
    if round.bow() is none { empties >= 20 - imagined } else { bows < found }
  }))
}

// Answers every window, and returns a round that got the same answers. `says_yes` is given the
// window's number and the strength of its bow, which is 0 if it has none.
pub fn play(tab: BrowserTab, says_yes: fn(Int, Int) -> Bool) -> Round {
  storm = storm_of(tab)
  var round = Round(storm)
  while not round.is_over() {
    expect_no_hint(tab, storm, said_in(round), round.strength())
    answer = says_yes(round.answers.size, round.bow() else 0)
    reply(tab, answer, is_last: round.answers.size == 39)
    round.answer(answer)
  }

  round
}

// This watcher sees every bow of strength 4 or more, and imagines one in the first empty window.
pub fn play_well(tab: BrowserTab) -> Round {
  var empties = 0
  play(tab, (_, strength) => {
    if strength == 0 { empties += 1 }
    strength >= 4 or (strength == 0 and empties == 1)
  })
}

// A color watch's answers from someone who says yes to exactly the red, green and blue bows that
// are at least as strong as `faintest` says. With a 0 there, they say yes to the empty windows too.
pub fn color_answers(storm: Int, faintest: [Int; 3]) -> List<Bool> {
  var rounds = Hue.all.map(hue => turns.round_of(storm, hue, [])), said_yes = List<Bool>()
  for number in 0..120 {
    says_yes = (rounds[number % 3].bow() else 0) >= faintest[number % 3]
    rounds[number % 3].answer(says_yes)
    said_yes.push(says_yes)
  }

  said_yes
}

pub fn open_first_color_window(tab: BrowserTab) {
  tab.click("Start a color watch")
  open_first_window(tab)
}

// A place in the view, in pixels from its top left corner.
pub data Spot { x: F64, y: F64 }

// `across` and `down` are shares of the target's width and height.
pub fn spot_in(tab: BrowserTab, target: Str, across: F64 = 0.5, down: F64 = 0.5) -> Spot {
  box = tab.bounding_box(target)
  Spot { x: box.x + across * box.width, y: box.y + down * box.height }
}

// Presses whatever is at `spot` by now.
pub fn press_at(tab: BrowserTab, spot: Spot, is_touch: Bool = true, held: Duration = 0s) {
  top = css(if tab.count(css("dialog")) > 0 { "dialog" } else { "html" })
  box = tab.bounding_box(top)
  (x, y) = (spot.x - box.x, spot.y - box.y)
  if is_touch {
    tab.finger_down(top, x, y)
    wait(held)
    tab.finger_up()
  } else {
    tab.point_at(top, x, y)
    tab.pointer_down()
    wait(held)
    tab.pointer_up()
  }
}

// Whether all of `box` is in a view of this size.
pub fn is_in_sight(box: BoundingBox, width: Int, height: Int) -> Bool {
  0.0 <= box.x <= F64(width) - box.width and 0.0 <= box.y <= F64(height) - box.height
}

// Expects the heading in `part`, and the first line under it, to be inside both `part` and a view
// of this height.
pub fn expect_words_in_sight(tab: BrowserTab, part: Str, height: Int) {
  line_height = 26.0
  frame = tab.bounding_box(css(part))
  expect tab.bounding_box(css("{part} h2")).y >= max(frame.y, 0.0)
  expect tab.bounding_box(css("{part} h2 + p")).y + line_height
    <= min(frame.y + frame.height, F64(height))
}

// The least views, some phones, those either side of where the styles change, and two desktops.
pub const views: List<(Int, Int)> = [
  (667, 320), (360, 640), (844, 390), (390, 664), (412, 780), (832, 619), (833, 620), (1920, 320),
  (960, 700), (1280, 800),
]
