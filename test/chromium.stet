// Drives Chromium through its debugging pipe, for the scripts that look at the real screen. Every
// request is answered from the built site's files, so there's no server and no network.
import children { Children }
import codec
import exec
import io
import json

pub type Browser {
  process: Children<Int>,
  site: Path,
  has_workers: Bool,
  pub readonly worker_requests: Int = 0,
  pub readonly density: F64 = 1.0,
  unread: List<u8> = [],
  last_id: Int = 0,
  session: Text? = none,
}

// Three bytes for each pixel, row by row.
pub data Picture { width: Int, bytes: List<u8> }

// Chromium reads descriptor 3 and writes 4, and ends when they close. It can't have its sandbox as
// root, and it loads nothing but this site.
const launcher = """
  mkdir -p tmp && profile=$(mktemp -d tmp/chromium.XXXXXX) || exit
  "$\{CHROME_PATH:-chromium}" --headless --no-sandbox --remote-debugging-pipe --disable-gpu \\
    --disable-background-networking --force-color-profile=srgb --hide-scrollbars \\
    --user-data-dir="$profile" 3<&0 4>&1 >/dev/null 2>&1
  rm -rf "$profile"
  """

const in_page: Str = embed "in_page.js"
const origin = "http://localhost/"

// Ends the script as failed, which ends its browser too.
pub fn fail_script(reason: Str) -> never {
  Console.print(reason)
  panic("a check failed")
}

// Without `has_workers`, every request for the workers' script fails.
pub fn open_site(has_workers: Bool = true) -> Browser {
  site = Env.get("SITE") else panic("run this by `stet test --scripts`")
  options = exec.Start {
    input: :pipe,
    output: :pipe,
    input_permit: exec.any_input(),
    group: :new_group,
  }

  var process = Children<Int>.new(max_queued_bytes: 64 << 20)
  _ = process.add(0, exec.start(exec.any_program("sh", ["-c", launcher]), options), timeout: 9m)

  var browser = Browser { process, site: "{site}", has_workers }
  _ = browser.call("Fetch.enable")
  target = browser.call("Target.createTarget", `{"url":"about:blank"}`).at("targetId").text()
  attached =
    browser.call("Target.attachToTarget", json.fill(`{"targetId":?,"flatten":true}`, target))
  browser.session = attached.at("sessionId").text()
  browser.resize(1280, 800)
  _ = browser.call("Page.enable")
  _ = browser.call("Page.addScriptToEvaluateOnNewDocument", json.fill(`{"source":?}`, in_page))
  browser.visit()
  browser
}

// A visit with another query is another entry in the tab's history.
pub fn Browser.visit(edit self, query: Str = "") {
  @navigate("Page.navigate", json.fill(`{"url":?}`, "{origin}{query}"))
}

pub fn Browser.reload(edit self) { @navigate("Page.reload", `{}`) }

pub fn Browser.back(edit self) {
  @navigate("Runtime.evaluate", `{"expression":"history.back()"}`)
}

fn Browser.navigate(edit self, method: Str, params: Str) {
  _ = @send(method, params, @session)
  _ = @serve_until(message => message.at("method").opt_text() == "Page.frameNavigated")
  @wait_for("main")
}

pub fn Browser.close(edit self) {
  @process.close(0)
  while not @process.is_empty() {
    @process.wait()
    while @process.next() is not none {}
  }
}

// `density` is how many of the screen's pixels there are across each of the page's.
pub fn Browser.resize(edit self, width: Int, height: Int, density: F64 = 1.0) {
  metrics =
    json.fill(`{"width":?,"height":?,"deviceScaleFactor":?,"mobile":false}`, width, height, density)
  _ = @call("Emulation.setDeviceMetricsOverride", metrics)
  @density = density
}

pub fn Browser.set_touch_screen(edit self, has_touch: Bool) {
  _ = @call("Emulation.setTouchEmulationEnabled", json.fill(`{"enabled":?}`, has_touch))
}

// Calls a function of in_page.js, waits for it, and gives the text that it returns, if any.
pub fn Browser.run(edit self, function: Str, arguments: [Text] = []) -> Text {
  script = "probe.{function}(...{json.encode(arguments)})"
  reply = @call("Runtime.evaluate", json.fill(`{"expression":?,"awaitPromise":true}`, script))
  if reply.get("exceptionDetails") is not none {
    fail_script(
      "{function} threw {reply.at("result").at("description").opt_text() else reply.json()}"
    )
  }

  reply.at("result").at("value").opt_text() else ""
}

pub fn Browser.wait_for(edit self, selector: Str) { _ = @run("waitFor", [selector]) }
pub fn Browser.wait_for_paint(edit self, canvas: Str) { _ = @run("waitForPaint", [canvas]) }
pub fn Browser.click(edit self, label: Str) { _ = @run("click", [label]) }
pub fn Browser.slide(edit self, label: Str, value: Int) { _ = @run("slide", [label, "{value}"]) }
pub fn Browser.text(edit self, selector: Str) -> Text { @run("text", [selector]) }

pub fn Browser.count(edit self, selector: Str) -> Int {
  @run("count", [selector]).to_int() else panic("no count")
}

// `key` is what the key types, and `code` is its place on a US keyboard.
pub fn Browser.key_down(edit self, key: Str, code: Str, is_repeat: Bool = false) {
  event = json.fill(`{"type":"keyDown","key":?,"code":?,"autoRepeat":?}`, key, code, is_repeat)
  _ = @call("Input.dispatchKeyEvent", event)
}

// Drags with the "left" or "right" button, level, from an element's middle to `distance` pixels
// right of it.
pub fn Browser.drag(edit self, selector: Str, button: Str, distance: F64) {
  box = json.parse(@run("bringIntoView", [selector]))
  x = box.at("x").float() + box.at("width").float() / 2.0
  y = box.at("y").float() + box.at("height").float() / 2.0
  for (step, at) in [
    ("mousePressed", x),
    ("mouseMoved", x + distance),
    ("mouseReleased", x + distance),
  ] {
    event = json.fill(`{"type":?,"x":?,"y":?,"button":?,"clickCount":1}`, step, at, y, button)
    _ = @call("Input.dispatchMouseEvent", event)
  }
}

// What's on the screen where an element is, after every style and whatever lies over it.
pub fn Browser.screenshot(edit self, selector: Str) -> Picture {
  clip = json.parse(@run("bringIntoView", [selector])).root().tree()
  shot = @call("Page.captureScreenshot", json.fill(`{"clip":?,"optimizeForSpeed":true}`, clip))
  colors = @run("decodePng", [shot.at("data").text()])
  Picture {
    width: (clip.at("width").float() * @density).round().to_int() else panic("no width"),
    bytes: codec.from_base64(colors) else panic("no base64"),
  }
}

fn Browser.call(edit self, method: Str, params: Str = `{}`) -> json.Tree {
  id = @send(method, params, @session)
  reply = @serve_until(message => message.at("id").opt_int() == id)
  reply.get("result") else fail_script("{method} failed: {reply.json()}")
}

fn Browser.serve_until<E>(edit self, is_awaited: fn(json.Tree) -> Bool fails E) -> json.Tree {
  loop {
    message = @receive()
    if message.at("method").opt_text() == "Fetch.requestPaused" { @serve(message.at("params")) }
    if is_awaited(message) { return message }
  }
}

// A message with no session is for the browser as a whole. Each one ends in a zero byte.
fn Browser.send(edit self, method: Str, params: Str, take session: Text? = none) -> Int {
  @last_id += 1
  to = if session is some(name) { ",\"sessionId\":\"{name}\"" } else { "" }
  message = "\{\"id\":{@last_id},\"method\":\"{method}\",\"params\":{params}{to}}\0"
  if @process.send(0, message) != :queued { panic("Chromium has stopped listening") }
  @last_id
}

fn Browser.receive(edit self) -> json.Tree {
  loop {
    if @unread.find(0) is some(end) {
      message = json.parse(@unread[..end]).root().tree()
      @unread.remove_range(0, end + 1)
      return message
    }

    match @process.next() {
      some(:output(_, bytes)) => @unread.extend(bytes)
      some(:exited(_, _)) => panic("Chromium has ended, or isn't on PATH or at CHROME_PATH")
      some(_) => {}
      none => @process.wait()
    }
  }
}

fn Browser.serve(edit self, paused: json.Node) {
  id = paused.at("requestId").text()
  address = paused.at("request").at("url").text()
  url = address.cut('?').0
  is_for_worker = url.contains("worker")
  if is_for_worker { @worker_requests += 1 }
  if not url.starts_with(origin) or (is_for_worker and not @has_workers) {
    _ = @send("Fetch.failRequest", json.fill(`{"requestId":?,"errorReason":"Failed"}`, id))
    return
  }

  file = if url == origin { "index.html" } else { url[origin.size..] }
  var path = copy @site
  for part in file.split('/') { path = "{path}/{part}" }
  response = json.fill(
    `{"requestId":?,"responseCode":200,"responseHeaders":[{"name":"content-type","value":?}],"body":?}`,
    id,
    content_type(file.cut_last('.').1 else ""),
    codec.base64(io.read(path)),
  )
  _ = @send("Fetch.fulfillRequest", response)
}

table content_type(extension: Str) -> Str {
  "html" => "text/html"
  "js"   => "text/javascript"
  "svg"  => "image/svg+xml"
  else   => "application/octet-stream"
}
