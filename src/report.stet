// Words the library's answers for a teacher.
import csv
import printf
import time { Date }
import unicode
import ./career { Career, Judged, Performance, Refusal }
import ./checks { Check }
import ./form { Choice, Entry, Obstacle, Section }
import ./moves { Move }
import ./needs { Need }
import ./placing { Outcome, Standing }
import ./rulebook { Competition, Rulebook }
import ./syllabus { Listing }

// What each pupil may enter on one date, has to move up to, and still needs.
pub fn entries(careers: [Career], date: Date) -> Text {
  var report = "Entries for {date}\n"
  for career in careers { report.add("\n{pupil_entries(career, date)}") }
  report
}

fn pupil_entries(career: Career, date: Date) -> Text {
  groups = career.age_groups(date).map(group => group.name)
  if groups.is_empty() {
    return line("{career.pupil.name}: fits no age group on this date")
  }

  var rows = List<List<Text>>()
  for event in 0..career.rules.event_count() { rows.append(event_rows(career, event, date)) }

  heading = line("{career.pupil.name}, age {career.day(date).age}: {groups.join(" or ")}")
  heading + indented_table(rows) + check_lines(career, checks.for_feis(career, [date]))
}

fn check_lines(career: Career, found: [Check]) -> Text {
  found.map(check => line("  Check {check_text(career, check)}")).join("")
}

fn check_text(career: Career, check: Check) -> Text {
  rules = career.rules
  match check {
    :not_counted(judged) => "{title(rules, judged.performance)}: {verdict_text(career, judged)}"
    :also_won(won, earlier) => "{title(rules, won)}: also won on {earlier}"
    :same_day_wins(date, competition, count) =>
      "{date}, {competition_name(rules, competition)}: {wins(count)} on one day"
    :dated_after(last_day, count) =>
      "{count.with_noun("result")} dated after {last_day}: not counted"
  }
}

// The first row has the event and its levels. Each remark after the first gets a row of its own.
fn event_rows(career: Career, event: Size, date: Date) -> List<List<Text>> {
  rules = career.rules
  allowed = career.allowed_levels(event, date).map(level => rules.levels(event)[level].name)
  var remarks =
    moves.compulsory(career, event, date).map(move => move_text(rules, event, move, date))
  remarks.append(needs.remaining(career, event, date).map(need => need_text(rules, event, need)))

  highest = Competition { event, level: career.tracks[event].highest(career.day(date)) }
  if remarks.is_empty() and career.refusal(highest, date) is some(refusal) {
    remarks.push(reason(refusal))
  }

  levels = if allowed.is_empty() { "-" } else { allowed.join(" or ") }
  var rows: List<List<Text>> = [[rules.event_name(event), levels]]
  for at, remark in remarks {
    if at == 0 { rows[0].push(remark) } else { rows.push(["", "", remark]) }
  }

  rows
}

fn move_text(rules: Rulebook, event: Size, move: Move, date: Date) -> Text {
  level = rules.levels(event)[move.to].name
  when = if move.from <= date { "now" } else { "from {move.from}" }
  "must move up to {level} {when} ({move.cause})"
}

fn need_text(rules: Rulebook, event: Size, need: Need) -> Text {
  levels = rules.levels(event)
  top_grade = rules.grades[rules.top_grade()].name
  match need {
    :wins(level, count) =>
      "needs {wins(count)} in {levels[level].name} for {levels[level + 1].name}"
    :top_grade_wins(count) => "needs {wins(count)} in {top_grade} to count for the championship"
    :dances(shoe, count, among) => {
      names = among.map(dance => rules.dances[dance].name).join(", ")
      "needs to win {top_grade} in {count.with_noun("{shoe} shoe dance", "{shoe} shoe dances")} ({names})"
    }
    :age(level) => "needs to be age {levels[level].min_age} for {levels[level].name}"
  }
}

fn wins(count: Int) -> Text { count.with_noun("win", "wins") }

// The competitions that each pupil is entered in, and why she isn't in the others.
pub fn entry_form(sections: [Section], first_day: Date) -> Text {
  var report = "Form for {first_day}\n"
  for section in sections {
    career = section.career
    age = career.day(first_day).age
    report.add("\n" + line("{career.pupil.name}, age {age}"))
    report.add(
      indented_table(section.choices.map(choice => choice_row(career.rules, choice, first_day)))
    )
    report.add(check_lines(career, section.checks))
  }

  "{report}\n{form_counts(sections)}\n"
}

// Just the entries. Cells are written unchanged, since the feis has to match them with its own.
// There's a `date` column if any of the feis's listings has a date, whether or not it's entered.
pub fn entry_csv(sections: [Section], listings: [Listing], first_day: Date) -> Text {
  has_dates = listings.any(listing => listing.date is not none)
  var columns: List<Text> = ["pupil", "born", "number", "dance", "level"]
  if has_dates { columns.push("date") }

  var writer = csv.Writer.for_programs(',', line_ending: :lf)
  writer.write_row(columns)
  for section in sections {
    pupil = section.career.pupil
    rules = section.career.rules
    for choice in section.choices {
      :entered(entry) = choice.decision else continue
      var cells: List<Text> = [
        pupil.name,
        "{pupil.born}",
        entry.listing.number,
        rules.event_name(choice.event),
        rules.levels(choice.event)[entry.level].name,
      ]

      if has_dates { cells.push("{entry.listing.held_on(first_day)}") }
      writer.write_row(cells)
    }
  }

  writer.take_text()
}

pub fn form_counts(sections: [Section]) -> Text {
  var entered = 0, not_entered = 0, to_check = 0
  for section in sections {
    entered += section.choices.count(choice => choice.decision is :entered(_))
    not_entered += section.choices.count(choice => choice.decision is :not_entered(_))
    to_check += section.checks.size
  }

  "{entered} entered, {not_entered} not entered, {to_check} to check"
}

fn choice_row(rules: Rulebook, choice: Choice, first_day: Date) -> List<Text> {
  event = choice.event
  match choice.decision {
    :entered(entry) => [
      rules.event_name(event),
      entry.listing.number,
      entry_text(rules, event, entry, first_day),
    ]
    :not_entered(obstacle) => [
      rules.event_name(event),
      "-",
      "not entered, {obstacle_text(rules, event, obstacle)}",
    ]
  }
}

fn entry_text(rules: Rulebook, event: Size, entry: Entry, first_day: Date) -> Text {
  levels = rules.levels(event)
  var closed = entry.closes.map(level => levels[level].name)
  if entry.closes_grades { closed.push("the grades") }

  date = entry.listing.held_on(first_day)
  when = if date == first_day { "" } else { " on {date}" }
  closing = if closed.is_empty() { "" } else { ", which closes {closed.join(" and ")}" }
  "{levels[entry.level].name}{when}{closing}"
}

fn obstacle_text(rules: Rulebook, event: Size, obstacle: Obstacle) -> Text {
  match obstacle {
    :not_offered(refusal) => reason(refusal)
    :would_close_grades => "it would close the grades"
    :wrong_age(listing) => "wrong age for {listing.number}"
    :no_competition(level, age) => "no {rules.levels(event)[level].name} competition for age {age}"
  }
}

// Every result, oldest first, and why it did or didn't count.
pub fn placings(careers: [Career]) -> Text {
  careers.map(career => pupil_placings(career)).join("\n")
}

fn pupil_placings(career: Career) -> Text {
  if career.history.is_empty() { return line("{career.pupil.name}: no results") }

  rows: List<List<Text>> = career.history.map(judged => [
    title(career.rules, judged.performance),
    outcome_text(judged.performance.outcome),
    verdict_text(career, judged),
  ])

  line(career.pupil.name) + indented_table(rows)
}

fn outcome_text(outcome: Outcome) -> Text {
  overall = standing_text(outcome.overall)
  merge = outcome.merge else return overall
  "{overall}, own group {standing_text(merge.own_group)}"
}

fn standing_text(standing: Standing) -> Text {
  place = standing.place else return "unplaced of {standing.competed}"
  tie = if standing.tied > 1 { " ({standing.tied} tied)" } else { "" }
  "{place} of {standing.competed}{tie}"
}

fn verdict_text(career: Career, judged: Judged) -> Text {
  match judged.verdict {
    :win => "a win"
    :no_win(:unplaced) => "no win"
    :no_win(:placed_too_low) => "no win, that place doesn't count"
    :no_win(:lost_on_tie) => "no win, the tie counts as a lower place"
    :no_win(:too_few(needed)) => "no win, {needed} had to compete"
    :not_allowed(refusal) => "not counted, {reason(refusal)}{missed_text(career, judged)}"
  }
}

fn missed_text(career: Career, judged: Judged) -> Text {
  names = career.missed_links(judged).map(event => career.rules.event_name(event))
  if names.is_empty() { "" } else { ", so it isn't carried to {names.join(" or ")}" }
}

fn title(rules: Rulebook, danced: Performance) -> Text {
  "{danced.date} {danced.feis}, {competition_name(rules, danced.competition)}"
}

fn competition_name(rules: Rulebook, competition: Competition) -> Text {
  "{rules.level(competition).name} {rules.event_name(competition.event)}"
}

fn reason(refusal: Refusal) -> Str {
  match refusal {
    :no_age_group => "in no age group"
    :lacks_prerequisites => "without the championship prerequisites"
    :is_championship_dancer => "closed to a championship dancer"
    :level(:below_start) => "below the starting level"
    :level(:too_young) => "too young for the level"
    :level(:too_old) => "too old for the level"
    :level(:not_qualified) => "not yet qualified for the level"
    :level(:moved_up) => "already moved up from the level"
  }
}

// Names come from files, so they mustn't be able to send commands to a terminal.
fn line(text: Str) -> Text { "{printf.replace_control_chars(text)}\n" }

fn indented_table(rows: [List<Text>]) -> Text {
  unicode.format_table(rows, []).lines().map(row => "  {row}\n").join("")
}
