// Accounts for every second of a log.
import ./brush { Brush }
import ./survey { Survey, steady_seconds }

// The first three are kept as steady sailing, and the last three are discarded.
pub data Ledger {
  charted: Int = 0,
  brushed_out: Int = 0,
  off_map: Int = 0,
  sail_changes: Int = 0,
  turns: Int = 0,
  unsettled: Int = 0,
}

pub fn Ledger.kept(self) -> Int { @charted + @brushed_out + @off_map }
pub fn Ledger.discarded(self) -> Int { @sail_changes + @turns + @unsettled }

// Each line is added up by itself. None is just what the others leave over.
pub fn Ledger.new(survey: Survey, brush: Brush) -> Ledger {
  claim result.kept() + result.discarded() == survey.seconds()
  claim result.kept() == survey.stretches.sum(stretch => stretch.seconds())
  claim result.charted == brush.select(survey.stretches).sum(stretch => stretch.seconds())

  var ledger = Ledger {}
  for done, stretch in survey.stretches {
    invariant ledger.kept() == survey.stretches[..done].sum(it => it.seconds())
      and ledger.discarded() == 0
    invariant ledger.charted == brush.select(survey.stretches[..done]).sum(it => it.seconds())

    if brush.admits(stretch) {
      ledger.charted += stretch.seconds()
    } else if stretch.cell is none {
      ledger.off_map += stretch.seconds()
    } else {
      ledger.brushed_out += stretch.seconds()
    }
  }

  for done, piece in survey.pieces {
    invariant ledger.discarded() + survey.pieces[..done].sum(steady_seconds)
      == survey.pieces[..done].sum(it => it.seconds())

    match piece.fate {
      :sail_change => ledger.sail_changes += piece.seconds()
      :turn => ledger.turns += piece.seconds()
      :unsettled => ledger.unsettled += piece.seconds()
      :steady => {}
    }
  }

  ledger
}
