import ./helpers { color_answers }
import ./scoring { Tally, Verdict }
import ./wording { explanation_of }

fn given(verdict: Verdict, limit: Limit? = none) -> Assessment {
  Assessment {
    tally: Tally { found: 0, missed: 20, imagined: 0, dismissed: 20 },
    limit,
    score: 0,
    verdict,
  }
}

// A limit of 0 stands for "Too cautious to tell".
fn with_limits(red: Int, green: Int, blue: Int) -> Comparison {
  [r, g, b] = [red, green, blue].map(tenths => {
    given(if tenths == 0 { :cautious } else { :steady }, limit: Limit.of(tenths))
  }) else panic("there are three colors")

  Comparison { red: r, green: g, blue: b }
}

fn headline_for(red: Int, green: Int, blue: Int) -> Text {
  with_limits(red, green, blue).headline().title()
}

test headline_for {
  40, 30, 60 => "You lose blue first"
  60, 40, 30 => "You lose red first"
  30, 60, 40 => "You lose green first"
  40, 30, 59 => "No color goes clearly first"
  60, 20, 60 => "No color goes clearly first"
  10, 10, 10 => "No color goes clearly first"
  160, 30, 0 => "You lose blue first"
  161, 30, 0 => "No color goes clearly first"
  240, 30, 0 => "No color goes clearly first"
  0, 30, 0   => "The colors can't be compared"
}

test "one color that's eager or lost in the cloud is the reason, even if it has a limit" {
  eager = Comparison { ..with_limits(40, 30, each(60, 0)), green: given(:eager, limit: 30) }
  expect eager.headline() == :cannot_compare
  expect explanation_of(eager)
    == "Green was “Eager guessing”, since you said yes to a third or more of its empty windows."

  lost = Comparison { ..with_limits(40, 30, 60), red: given(:unclear) }
  expect lost.headline() == :cannot_compare
  expect explanation_of(lost)
    == "Red was “Lost in the cloud”, since you couldn't reliably tell its bows from cloud."
}

test "every color that stands in the way is named, and no other" {
  expect explanation_of(with_limits(0, 30, 0))
    == "Red was “Too cautious to tell”, since you found too few of its bows to measure. "
      + "Blue was “Too cautious to tell”, since you found too few of its bows to measure."

  all_three = Comparison { ..with_limits(0, 30, 0), green: given(:unclear) }
  expect Hue.all.all(hue => explanation_of(all_three).contains("{hue.title} was"))
}

test "a color that wasn't measured isn't given a figure" {
  expect explanation_of(with_limits(160, 30, 0))
    == "You found too few blue bows to measure, but reliably saw both other colors at a strength of 16 or less."
  expect explanation_of(with_limits(161, 30, 0))
    == "No limit is at least 1.5 times both of the others. Blue wasn't measured, and counts as the strongest bow."
  expect explanation_of(with_limits(40, 30, 59))
    == "No limit is at least 1.5 times both of the others."
}

fn figures(result: Assessment) -> (Limit?, Int, Verdict) {
  (result.limit, result.score, result.verdict)
}

test "seeing red to 4, green to 3 and blue to 6 loses blue first, whatever the storm" (storm: u16) {
  result = compare(storm, color_answers(storm, [4, 3, 6]))
  expect figures(result.red) == (40, 65, :sharp) and figures(result.green) == (30, 72, :sharp)
  expect figures(result.blue) == (60, 55, :steady)
  expect result.headline() == :lost_first(:blue)
}

test "saying yes to every green window changes nothing of red or blue, and names no color" {
  (careful, eager) = (color_answers(7, [4, 3, 6]), color_answers(7, [4, 0, 6]))
  result = compare(7, eager)
  for hue in [Hue.red, Hue.blue] {
    expect turns.round_of(7, hue, eager).answers == turns.round_of(7, hue, careful).answers
    expect result.of(hue) == compare(7, careful).of(hue)
  }

  expect turns.round_of(7, :green, eager).answers.all(answer => answer.strength == 24)
  expect figures(result.green) == (none, 0, :eager) and result.headline() == :cannot_compare
}

test "saying no to every blue window loses blue first, and saying no to all compares nothing" {
  result = compare(7, color_answers(7, [4, 3, 25]))
  expect figures(result.blue) == (none, 0, :cautious) and result.headline() == :lost_first(:blue)
  expect compare(7, List.filled(120, false)).headline() == :cannot_compare
}

// How often each color is named for 1,000 simulated watchers, the weak color first. They see three
// bows in four at `sight`, but need `ratio` times that in the weak color, which each takes a turn
// at.
fn times_named(sight: F64, ratio: F64) -> [Int; 3] {
  var counts = [0; 3]
  for storm in 0..1_000 {
    weak = storm % 3
    [red, green, blue] = [0, 1, 2].map(channel => {
      scoring.simulated_watch(
        3 * storm + channel,
        if channel == weak { ratio * sight } else { sight },
        0.05,
      )
    }) else panic("there are three colors")

    result = Comparison { red, green, blue }
    if result.headline() is :lost_first(hue) { counts[(hue.channel + 3 - weak) % 3] += 1 }
  }

  counts
}

// README.md gives these figures.
test "a color is seldom named if the limits are equal, and usually if one is twice the others" {
  set_time_limit(120s)
  (sight, if_equal, if_twice, wrongly) =
    each((2.0, 168, 704, 0), (4.0, 68, 806, 0), (8.0, 35, 827, 0))
  expect times_named(sight, 1.0).sum() == if_equal
  named = times_named(sight, 2.0)
  expect named[0] == if_twice and named[1] + named[2] == wrongly
}

test "getting all 120 windows right names no color, though one's shuffle gave it a higher limit" {
  (storm, unlucky, limits, scores) = each(
    (936, Hue.red, [20, 10, 10], [83, 100, 100]),
    (2598, Hue.green, [10, 20, 10], [100, 83, 100]),
    (3840, Hue.blue, [10, 11, 20], [100, 98, 83]),
  )

  result = compare(storm, color_answers(storm, [1, 1, 1]))
  for i, hue in Hue.all {
    expect figures(result.of(hue)) == (limits[i], scores[i], :sharp)
  }

  expect result.headline() == :none_clearly_first
  expect explanation_of(result)
    == "{unlucky.title} has the highest limit, but you missed none of the {unlucky.name} bows, so no color is named."
}

test "one missed bow is enough for a color to be named" {
  result = compare(936, color_answers(936, [2, 1, 1]))
  expect result.red.tally.found == 19
  expect Hue.all.map(hue => result.of(hue).limit) == [20, 10, 10]
  expect result.headline() == :lost_first(:red)
}
