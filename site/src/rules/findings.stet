// What a season comes to under one brush. The page takes its map, its stretches and its ledger from
// one of these, so that they can't disagree.
import ./boat { Sail }
import ./brush { Brush }
import ./contest { Enough }
import ./focus { Focus }
import ./grid { Cell }
import ./ledger { Ledger }
import ./sail_map { Edge, SailMap }
import ./season { Season }
import ./stretch { Stretch }
import ./terms { passes, time_in }

pub type Findings {
  pub readonly stretches: List<Stretch>,
  pub readonly enough: Enough,
  pub readonly map: SailMap,
  pub readonly ledger: Ledger,
}
  claim every contest in @map.contests {
    contest.enough == @enough and contest.stretches == within(@stretches, contest.cell)
  }
  claim @ledger.charted == time_in(@stretches) and @ledger.charted == @map.seconds()

spec fn within(stretches: [Stretch], cell: Cell) -> [Stretch] {
  stretches.filter(stretch => stretch.cell == cell)
}

pub fn Findings.new(season: Season, brush: Brush, enough: Enough) -> Findings {
  claim result.stretches == season.stretches.filter(it => it.cell is not none and passes(brush, it))
  claim result.enough == enough and result.ledger.accounts_for(season, brush)

  stretches = brush.select(season.stretches)
  Findings { map: SailMap(stretches, enough), ledger: Ledger(season, brush), stretches, enough }
}

// A click lists just the charted stretches of its cells, and no more time than the ledger charts.
pub proof fn evidence_is_charted(findings: Findings, focus: Focus) {
  spec listed = focus.evidence(findings.map)
  claim is_permutation(listed, findings.stretches.filter(it => terms.touches(focus, it.cell)))
  claim time_in(listed) <= findings.ledger.charted
}

// A navigator who works through the listed stretches by hand finds the winners that the map shows.
pub proof fn evidence_bears_out_the_map(findings: Findings, focus: Focus, cell: Cell, sail: Sail) {
  require terms.touches(focus, cell)

  spec listed = focus.evidence(findings.map)
  claim (findings.map.winner(cell) == sail)
    == terms.wins(within(listed, cell), findings.enough, sail)
}

// Whatever is brushed out, no cell is won on less charted time than two sails would need.
pub proof fn no_winner_without_sailing(findings: Findings, cell: Cell) {
  require findings.map.winner(cell) is not none
  claim time_in(within(findings.stretches, cell)) >= 2 * findings.enough

  contest = findings.map.at(cell)
  if contest.verdict is :won(win) {
    two_sails_share_the_time(contest.stretches, win.sail, win.rival)
  }
}

proof fn two_sails_share_the_time(stretches: [Stretch], one: Sail, another: Sail) {
  require one != another
  claim terms.time_under(stretches, one) + terms.time_under(stretches, another)
    <= time_in(stretches)
}
