// Finds the stands whose crowns have closed, so that thinning may be due.
import ./assessment { StandResult }
import ./canopy { Canopy }

pub type CoverPercent = Int where 10 <= it <= 100

// In centimetres. A closed canopy that's lower is a young thicket, with nothing yet to harvest.
pub const min_height = 800

pub fn is_closed(measured: Canopy, closed_cover: CoverPercent) -> Bool {
  (measured.cover >= closed_cover * 100) & (measured.height >= min_height)
}

pub data CrowdedStand { result: read StandResult, closed_cells: Size }

// A stand is crowded if it has an estimate, and at least half of its measured cells are closed. The
// most crowded is first.
pub fn crowded_stands(stands: [StandResult], closed_cover: CoverPercent) -> List<CrowdedStand> {
  claim every listed in result {
    any stand in stands { identical(listed.result, stand) }
  }

  var crowded = List<CrowdedStand>()
  for stand in stands {
    closed_cells = stand.cells.count(cell => is_closed(cell.canopy(), closed_cover))
    if stand.has_estimate() and 2 * closed_cells >= stand.cells.size {
      crowded.push(CrowdedStand { result: stand, closed_cells })
    }
  }

  crowded.sort_by(listed => -F64(listed.closed_cells) / F64(listed.result.cells.size))
  crowded
}
