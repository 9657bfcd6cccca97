// A week: a dealt day for each weekday, from the one that it starts on until Sunday.
import ./day { Day }
import ./deal { Weekday, deal }
import ./harvest { Harvest }

pub type Week {
  pub readonly seed: Int,
  pub readonly weekday: Weekday,         // today, until the next day is started
  pub readonly harvests: List<Harvest>,  // of the days that are finished
}

pub fn Week.new(seed: Int, weekday: Weekday) -> Week { Week { seed, weekday, harvests: [] } }

pub fn Week.today(self) -> Day {
  claim result.is_unplayed()

  deal(@seed, @weekday)
}

fn Week.tomorrow(self) -> Weekday? { Weekday.all.get(Int(@weekday) + 1) }

pub fn Week.has_next(self) -> Bool { @tomorrow() is not none }

pub fn Week.start_next_day(edit self) -> Day {
  claim result.is_unplayed()

  @weekday = @tomorrow() else panic("the game ends with the last day")
  @today()
}

pub fn Week.record(edit self, day: Day, hints: Size) -> Harvest {
  require day.is_over()

  harvest = Harvest { weekday: @weekday, won: day.winnings(:you), best: day.best_winnings(), hints }
  @harvests.push(harvest)
  harvest
}

// Says whether this day was the last to be recorded, if it's over.
pub spec fn Week.is_at(self, day: Day) -> Bool {
  not day.is_over()
    or (@harvests.last() is some(harvest)
      and harvest.weekday == @weekday
      and harvest.won == day.winnings(:you)
      and harvest.best == day.best_winnings())
}

// Says whether this is the week `before`, with every day that was finished then still as it was,
// and `added` more after them.
pub spec fn Week.keeps_days_of(self, before: Week, added: Size) -> Bool {
  @seed == before.seed
    and @harvests.size == before.harvests.size + added
    and @harvests[..before.harvests.size] == before.harvests
}
