// This tab's watch, which outlasts a reload. The only way to change it also saves it.
import ./progress { Progress, storm_count }

const key = "watch"

// What the browser held when this page last looked.
var last_seen = Storage.get(:tab, key)
pub var current = take_up(@last_seen)

fn take_up(text: Text?) -> Progress {
  Progress.from_kept(text) else Progress(Random.below(storm_count))
}

pub fn change<R>(make_change: fn(edit Progress) -> R) -> R {
  result = make_change(edit @current)

  // If the browser refuses, its older copy has to go, or a reload would ask some windows again.
  if not Storage.set(:tab, key, @current.to_keep()) { _ = Storage.set(:tab, key, none) }
  @last_seen = Storage.get(:tab, key)
  result
}

// Takes up whatever another page of this tab has done since this one last looked.
pub fn catch_up() {
  text = Storage.get(:tab, key)
  if text != @last_seen { @current = take_up(text) }
  @last_seen = text
}
