// The lemmas behind judging.stet.
part of judging

proof fn positions_differ(turns: [Turn], reports: [Report]) {
  require has_each_line_once(turns, reports)

  claim turns.all_distinct(turn => turn.at)
}
