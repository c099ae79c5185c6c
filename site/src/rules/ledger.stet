// Accounts for every second of a season's passages.
import ./brush { Brush }
import ./cutting { Piece }
import ./season { Season }
import ./stretch { Stretch }
import ./survey { steady_seconds }
import ./terms { passes, time_cut_as, time_in }

// The first three are kept as steady sailing, and the rest are discarded.
pub data Ledger {
  charted: Int = 0,
  brushed_out: Int = 0,
  off_map: Int = 0,
  sail_changes: Int = 0,
  turns: Int = 0,
  unsettled: Int = 0,
  near_gaps: Int = 0,
  no_readings: Int = 0,
}

pub fn Ledger.kept(self) -> Int { @charted + @brushed_out + @off_map }

pub fn Ledger.discarded(self) -> Int {
  @sail_changes + @turns + @unsettled + @near_gaps + @no_readings
}

spec fn Ledger.sorts_kept(self, stretches: [Stretch], brush: Brush) -> Bool {
  @charted == time_in(stretches.filter(it => it.cell is not none and passes(brush, it)))
    and @brushed_out
      == time_in(stretches.filter(it => it.cell is not none and not passes(brush, it)))
    and @off_map == time_in(stretches.filter(it => it.cell is none))
}

spec fn Ledger.sorts_discarded(self, pieces: [Piece]) -> Bool {
  @sail_changes == time_cut_as(pieces, :sail_change)
    and @turns == time_cut_as(pieces, :turn)
    and @unsettled == time_cut_as(pieces, :unsettled)
    and @near_gaps == time_cut_as(pieces, :near_gap)
    and @no_readings == time_cut_as(pieces, :no_readings)
}

// Every second is on the right line, and the lines add up to the passages' lengths.
pub spec fn Ledger.accounts_for(self, season: Season, brush: Brush) -> Bool {
  @sorts_kept(season.stretches, brush)
    and @sorts_discarded(season.pieces)
    and @charted
        + @brushed_out
        + @off_map
        + @sail_changes
        + @turns
        + @unsettled
        + @near_gaps
        + @no_readings
      == season.surveys.sum(survey => terms.length(survey.logbook))
}

// Each line is added up by itself. None is just what the others leave over.
pub fn Ledger.new(season: Season, brush: Brush) -> Ledger {
  claim result.accounts_for(season, brush)
  claim result.kept() + result.discarded() == season.seconds()
  claim result.kept() == season.stretches.sum(stretch => stretch.seconds())
  claim result.charted == brush.select(season.stretches).sum(stretch => stretch.seconds())

  var ledger = Ledger {}
  for done, stretch in season.stretches {
    invariant ledger.kept() == season.stretches[..done].sum(it => it.seconds())
      and ledger.discarded() == 0
    invariant ledger.charted == brush.select(season.stretches[..done]).sum(it => it.seconds())
    invariant ledger.sorts_kept(season.stretches[..done], brush)

    match brush.usage(stretch) {
      :charted => ledger.charted += stretch.seconds()
      :brushed_out => ledger.brushed_out += stretch.seconds()
      :off_map => ledger.off_map += stretch.seconds()
    }
  }

  for done, piece in season.pieces {
    invariant ledger.discarded() + season.pieces[..done].sum(steady_seconds)
      == season.pieces[..done].sum(it => it.seconds())
    invariant ledger.sorts_discarded(season.pieces[..done])

    match piece.fate {
      :sail_change => ledger.sail_changes += piece.seconds()
      :turn => ledger.turns += piece.seconds()
      :unsettled => ledger.unsettled += piece.seconds()
      :near_gap => ledger.near_gaps += piece.seconds()
      :no_readings => ledger.no_readings += piece.seconds()
      :steady => {}
    }
  }

  ledger
}
