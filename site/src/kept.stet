// This tab's watch, which outlasts a reload. The only way to change it also saves it.
import ./progress { Progress, storm_count }

const key = "watch"

pub var current =
  Progress.from_kept(Storage.get(:tab, key)) else Progress(Random.below(storm_count))

pub fn change<R>(make_change: fn(edit Progress) -> R) -> R {
  result = make_change(edit @current)

  // If the browser refuses, its older copy has to go, or a reload would ask some windows again.
  if not Storage.set(:tab, key, @current.to_keep()) { _ = Storage.set(:tab, key, none) }
  result
}
