// Finds the likely slips in one pupil's results. The reports print each as a "Check" line.
import time { Date }
import ./career { Career, Judged, Performance, feis_key }
import ./rulebook { Competition }

const max_days_between_repeats = 14

pub type Check =
  // She couldn't have entered it, which points to a wrong level or a missing result.
  | not_counted(read Judged)
  // She also won it at a feis of that name a few days earlier. Both count, since it could be a
  // double feis, but it may be one result under two dates.
  | also_won(won: read Performance, earlier: Date)
  // They all count, since she can dance two feiseanna in a day, but it may be one result under two
  // names. Carried wins aren't among them.
  | same_day_wins(date: Date, competition: Competition, count: Size)
  // These results are too late to count, and may have a mistyped year.
  | dated_after(last_day: Date, count: Size)

// What to check for a feis on these days, in the order that it's shown. That goes by the last day,
// since any result before it can decide an entry. A pupil who fits no age group on any of the days
// has nothing to check.
pub fn for_feis(career: Career, days: [Date]) -> List<Check> {
  if days.all(day => career.age_groups(day).is_empty()) { return [] }

  last_day = days.max() else panic("she fits an age group on one of them")
  var found = doubtful_results(career, last_day)
  found.append(same_day_wins(career, last_day))
  if later_results(career, last_day) is some(later) { found.push(later) }
  found
}

// The checks that are each about one result from before the last day, oldest first.
fn doubtful_results(career: Career, last_day: Date) -> List<Check> {
  var found = List<Check>(), latest_wins = Map<(Text, Competition), Date>()
  for judged in career.history {
    danced = judged.performance
    if danced.date >= last_day { break }

    if is_mistake(career, judged) {
      found.push(:not_counted(judged))
    } else if judged.verdict is :win {
      edit latest =
        latest_wins.get_or_insert((feis_key(danced.feis), danced.competition), danced.date)
      if is_soon_after(danced.date, latest) { found.push(:also_won(danced, latest)) }
      latest = danced.date
    }
  }

  found
}

// Whether a result wasn't allowed, and can't be explained as older than her records. One from below
// where she starts is taken to be that, unless it follows a result that counted or another dance
// misses it. So is a grade, if she starts in the championship and has had no dated move there.
pub fn is_mistake(career: Career, judged: Judged) -> Bool {
  danced = judged.performance
  match judged.verdict {
    :win | :no_win(_) => false
    :not_allowed(:level(:below_start)) =>
      follows_counted_result(career, danced) or not career.missed_links(judged).is_empty()
    :not_allowed(:is_championship_dancer) =>
      not career.starts_in_championship() or career.is_moved_to_championship(danced.date)
    :not_allowed(_) => true
  }
}

// Whether a result of her own counted in the same event, on an earlier day. Her appearances are
// recorded oldest first.
fn follows_counted_result(career: Career, danced: Performance) -> Bool {
  career.tracks[danced.competition.event].appearances.first() is some(first)
    and first.date < danced.date
}

fn is_soon_after(date: Date, earlier: Date) -> Bool {
  1 <= date.day_number() - earlier.day_number() <= max_days_between_repeats
}

// Where she won one competition several times on a day before the last, in order of date, event and
// level.
fn same_day_wins(career: Career, last_day: Date) -> List<Check> {
  wins = career.history
    .filter_map(judged => {
      danced = judged.performance
      if judged.verdict is :win and danced.date < last_day {
        (danced.date, danced.competition)
      } else {
        none
      }
    })
    .sorted_by(((won_on, competition)) => (won_on, competition.event, competition.level))
  wins
    .chunks_by(win => win)
    .filter(same => same.size > 1)
    .map(same => Check.same_day_wins(same[0].0, same[0].1, same.size))
}

// Results from the last day itself don't count either, but they're no sign of a slip.
fn later_results(career: Career, last_day: Date) -> Check? {
  count = career.history.count(judged => judged.performance.date > last_day)
  if count > 0 { :dated_after(last_day, count) } else { none }
}
