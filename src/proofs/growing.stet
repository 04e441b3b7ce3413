// Why what she has reached on one date stays reached.
part of career

proof fn prerequisites_last(career: Career, earlier: Date, date: Date) {
  require career.has_prerequisites(earlier), earlier <= date
  claim career.has_prerequisites(date)

  top = career.rules.top_grade()
  prove every track in career.tracks {
    track.wins_before(top, earlier) <= track.wins_before(top, date)
  }

  prove career.dances_won(:soft, earlier) <= career.dances_won(:soft, date)
  prove career.dances_won(:hard, earlier) <= career.dances_won(:hard, date)
}
