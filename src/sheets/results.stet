// Reads the sheet of results.
part of sheets

// Returns a career for each pupil, in their order.
pub fn read_results(rules: Rulebook, pupils: [Pupil], sheet: Str) -> List<Career> {
  positions = positions_by_name(pupils)
  var rows_by_pupil = List.filled(pupils.size, List<(Size, Performance)>())
  for row in read_rows(
    sheet,
    ["pupil", "date", "feis", "dance", "level", "place", "competed"],
    ["tied", "merged", "group_place", "group_competed", "group_tied"],
  ) {
    position = row.pupil(positions)
    rows_by_pupil[position].push((row.line, row.performance(rules)))
  }

  var careers = List<Career>()
  for position, rows in rows_by_pupil {
    career = Career.new(rules, pupils[position], rows.map(row => row.1)) catch BadPerformance(bad) {
      message = match bad.problem {
        :before_birth => "this result is from before {pupils[position].name} was born"
        :repeated => "an earlier line has the same pupil, date, feis, dance and level"
      }

      fail SheetError { line: rows[bad.index].0, message }
    }

    careers.push(career)
  }

  careers
}

fn Row.performance(self, rules: Rulebook) -> Performance {
  Performance {
    date: @date("date"),
    feis: @required("feis"),
    competition: @competition(rules, @required("dance"), @required("level")),
    outcome: @outcome(rules.judging),
  }
}

fn Row.outcome(self, judging: Judging) -> Outcome {
  overall = @standing("")
  merged = @cell("merged") else {
    if @cells.any((column, _) => column.starts_with("group_")) {
      fail @error("the group columns are filled in, but merged is blank")
    }

    return Outcome { overall }
  }

  kind = MergeKind.from_name(merged.lower_ascii())
    else fail @error("merged has to be ages, levels or blank")
  does_group_tie_matter = judging.ties == :lowest_place and judging.merge_rule(kind) == :own_group
  if does_group_tie_matter and overall.tied > 1 and @cell("group_tied") is none {
    fail @error("group_tied is blank, though she tied: write 1 if the tie was with another group")
  }

  own_group = @standing("group_")
  if own_group.competed > overall.competed { fail @error("group_competed is more than competed") }
  if overall.place is not none and own_group.place is none {
    fail @error("group_place is blank, though she was placed")
  }

  if not own_group.is_within(overall) {
    fail @error("the group columns don't fit her place and tie in the whole field")
  }

  Outcome { overall, merge: Merge { kind, own_group } }
}

// Reads the columns place, tied and competed, with a prefix before each name.
fn Row.standing(self, prefix: Str) -> Standing {
  competed =
    @whole_number("{prefix}competed", at_least: 1) else fail @error("{prefix}competed is blank")
  tied = @whole_number("{prefix}tied", at_least: 1) else 1
  place = @whole_number("{prefix}place", at_least: 1) else {
    if tied > 1 {
      fail @error("{prefix}tied is filled in, but {prefix}place is blank")
    }

    return Standing { competed }
  }

  if tied - 1 > competed - place {
    fail @error("{prefix}competed is too few for that place and tie")
  }

  Standing { competed, place, tied }
}
