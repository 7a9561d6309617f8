// Chooses the offsets that the wall is laid out from. A panel follows its fit, unless it's set
// aside. Then it's put in line with the panels that aren't.
import ./faults
import ./fit { PanelFit }
import ./layout { Offset, Shift }
import ./median { low_median }
import ./rules
import ./wall { Wall }

fn typical(shifts: [Shift], if_empty: Shift) -> Shift {
  claim if shifts.is_empty() {
    result == if_empty
  } else {
    shifts.has(result) and rules.is_low_median(result, shifts)
  }

  if shifts.is_empty() { if_empty } else { low_median(shifts) }
}

// Returns an offset for each panel, given the fit of each.
pub fn offsets(wall: Wall, fits: [PanelFit], tolerance: F64) -> List<Offset> {
  require fits.size == wall.panel_count()
  claim rules.are_in_line(result, wall, fits, tolerance)

  var by_column = List.filled(wall.columns, List<Shift>())
  var by_row = List.filled(wall.rows, List<Shift>())
  var all_rights = List<Shift>(), all_downs = List<Shift>()
  for panel, fit in fits {
    invariant all_rights == rules.all_rights(wall, fits[..panel], tolerance)
    invariant all_downs == rules.all_downs(wall, fits[..panel], tolerance)
    invariant every column, shifts in by_column {
      shifts == rules.rights_in(column, wall, fits[..panel], tolerance)
    }

    invariant every row, shifts in by_row {
      shifts == rules.downs_in(row, wall, fits[..panel], tolerance)
    }

    if not faults.is_set_aside(fit, wall.panel, tolerance) {
      by_column[wall.column_of(panel)].push(fit.offset.x)
      by_row[wall.row_of(panel)].push(fit.offset.y)
      all_rights.push(fit.offset.x)
      all_downs.push(fit.offset.y)
    }
  }

  overall = Offset { x: typical(all_rights, if_empty: 0), y: typical(all_downs, if_empty: 0) }
  rights = by_column.map(shifts => typical(shifts, if_empty: overall.x))
  downs = by_row.map(shifts => typical(shifts, if_empty: overall.y))
  List.filled_by(fits.size, panel => {
    if faults.is_set_aside(fits[panel], wall.panel, tolerance) {
      Offset { x: rights[wall.column_of(panel)], y: downs[wall.row_of(panel)] }
    } else {
      fits[panel].offset
    }
  })
}
