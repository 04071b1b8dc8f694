// Sets a color watch's three results side by side, to find which color is lost first.
import ./scoring { Assessment, Limit }
import ./spectrum { Hue }
import ./staircase { brightest }
import ./turns

pub data Comparison { red: Assessment, green: Assessment, blue: Assessment }

// Which color is lost first, or why none is named.
pub type Ruling =
  | obstacles(List<Hue>)  // These colors keep the three from being compared.
  | lost_first(Hue)
  | none_missed(Hue)  // This color's limit stands out, but all of its bows were found.
  | too_close

// A ruling without its reasons, which is what the logbook stores.
pub type Headline = cannot_compare | lost_first(Hue) | none_clearly_first

pub fn Headline.title(self) -> Text {
  match self {
    :cannot_compare => "The colors can't be compared"
    :lost_first(hue) => "You lose {hue.name} first"
    :none_clearly_first => "No color goes clearly first"
  }
}

pub fn compare(storm: Size, said_yes: [Bool]) -> Comparison {
  require said_yes.size == 120

  // Each color is assessed on its own round, as a usual watch is.
  claim every hue: Hue {
    result.of(hue) == scoring.assess(turns.round_of(storm, hue, said_yes))
  }

  // Saying yes to all of one color's windows scores 0 for it, and no color is named.
  claim every hue: Hue {
    if (every number in 0..120 { number % 3 != hue.channel or said_yes[number] }) {
      result.of(hue).score == 0 and result.headline() == :cannot_compare
    }
  }

  // Nobody is told that they lose a color first if they guessed at any, or if they saw it as faint
  // as another. Both of the others were really measured.
  claim if result.headline() is :lost_first(named) {
    every hue: Hue {
      3 * result.of(hue).tally.imagined < 20
        and (hue == named
          or (result.of(hue).limit is some(limit) and limit < (result.of(named).limit else 240)))
    }
  }

  // Nor is anyone told that of a color unless they said no to one of its bows.
  claim if result.headline() is :lost_first(named) {
    turns.round_of(storm, named, said_yes).answers.any(answer => answer.outcome == :missed)
  }

  Comparison {
    red: scoring.assess(turns.round_of(storm, :red, said_yes)),
    green: scoring.assess(turns.round_of(storm, :green, said_yes)),
    blue: scoring.assess(turns.round_of(storm, :blue, said_yes)),
  }
}

pub fn Comparison.of(self, hue: Hue) -> Assessment {
  match hue {
    :red => @red
    :green => @green
    :blue => @blue
  }
}

pub fn Comparison.headline(self) -> Headline {
  spec verdicts = [@red.verdict, @green.verdict, @blue.verdict]
  spec is_comparable = not verdicts.has(:eager)
    and not verdicts.has(:unclear)
    and verdicts.count(verdict => verdict == :cautious) <= 1
  spec red = @red.limit else 240
  spec green = @green.limit else 240
  spec blue = @blue.limit else 240
  claim (result == :cannot_compare) == not is_comparable
  claim (result == :lost_first(:red))
    == (is_comparable and 10 * red >= 15 * max(green, blue) and @red.tally.missed > 0)
  claim (result == :lost_first(:green))
    == (is_comparable and 10 * green >= 15 * max(red, blue) and @green.tally.missed > 0)
  claim (result == :lost_first(:blue))
    == (is_comparable and 10 * blue >= 15 * max(red, green) and @blue.tally.missed > 0)

  match @ruling() {
    :obstacles(_) => :cannot_compare
    :lost_first(hue) => :lost_first(hue)
    :none_missed(_) | :too_close => :none_clearly_first
  }
}

pub fn Comparison.ruling(self) -> Ruling {
  obstacles = Hue.all.filter(hue => @is_obstacle(hue))
  if not obstacles.is_empty() { return :obstacles(obstacles) }
  for hue in Hue.all {
    if not @stands_out(hue) { continue }
    return if @of(hue).tally.missed > 0 { :lost_first(hue) } else { :none_missed(hue) }
  }

  :too_close
}

// Whether this color's limit is at least 1.5 times each of the others. A shuffle with few faint
// bows can do that by itself, even if every one of them is found.
fn Comparison.stands_out(self, hue: Hue) -> Bool {
  Hue.all.all(other => other == hue or 2 * @counted(hue) >= 3 * @counted(other))
}

// Whether this color is a reason that the three can't be compared.
fn Comparison.is_obstacle(self, hue: Hue) -> Bool {
  match @of(hue).verdict {
    :sharp | :steady => false
    :eager | :unclear => true
    :cautious => Hue.all.any(other => other != hue and @of(other).verdict == :cautious)
  }
}

// A color that's too cautious to tell has no limit, and counts as the brightest bow.
fn Comparison.counted(self, hue: Hue) -> Limit { @of(hue).limit else (10 * brightest) }

// A color with no limit stands out only if the brightest bow is 1.5 times each of the other limits.
// So neither of those is more than this strength, which is 16.
pub const most_beside_unmeasured = 2 * brightest / 3
