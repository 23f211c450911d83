// The lemmas behind judging.stet.
part of judging

proof fn positions_differ(turns: [Turn], reports: [Report]) {
  require has_each_line_once(turns, reports)

  claim turns.all_distinct(turn => turn.at)
}

proof fn is_first_piece(turns: [Turn], index: Int) {
  require are_in_order(turns), 0 <= index < turns.size
  require index == 0 or turns[index - 1].rank.charge != turns[index].rank.charge

  claim every past in 0..index { turns[past].rank.charge != turns[index].rank.charge }
}

proof fn none_approved(rules: Rules, turns: [Turn], seat: Seat, charge: Charge, per: Period) {
  require every turn in turns { turn.rank.charge != charge }

  claim approved(rules, turns, seat, charge, per) == 0
}
