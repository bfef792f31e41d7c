// Finds the run numbers that can't all come from one session of the kernel.
import ./supplies { Scanned }

pub type Doubt =
  | no_number      // The cell has output all the same.
  | same_as(Size)  // This is the topmost cell on the page that has the same run number.

spec fn is_topmost(cells: [Scanned], end: Int, at: Int, run: Int) -> Bool {
  0 <= at < end <= cells.size and cells[at].cell.run == run and every other in 0..end {
    cells[other].cell.run != run or cells[at].cell.number <= cells[other].cell.number
  }
}

// Whether the cell is given the doubt that's true of it, and otherwise none.
pub spec fn is_judged_rightly(cells: [Scanned], at: Int, doubt: Doubt?) -> Bool {
  0 <= at < cells.size
    and if cells[at].cell.run is some(run) {
      match doubt {
        none => is_topmost(cells, cells.size, at, run)
        some(:no_number) => false
        some(:same_as(top)) =>
          is_topmost(cells, cells.size, top, run) and cells[top].cell.number < cells[at].cell.number
      }
    } else if cells[at].cell.has_output {
      doubt is some(:no_number)
    } else {
      doubt is none
    }
}

// The position of the topmost cell that has each run number.
fn topmost_by_run(cells: [Scanned]) -> Map<Int, Size> {
  claim every run, top in result { is_topmost(cells, cells.size, top, run) }
  claim every scanned in cells {
    if scanned.cell.run is some(run) { result.has(run) }
  }

  var topmost = Map<Int, Size>()
  for at, scanned in cells {
    run = scanned.cell.run else continue
    if topmost.get(run) is some(top) and cells[top].cell.number <= scanned.cell.number { continue }
    topmost[run] = at
  }

  topmost
}

pub fn find(cells: [Scanned]) -> List<Doubt?> {
  claim result.size == cells.size
  claim every at in 0..cells.size { is_judged_rightly(cells, at, result[at]) }

  topmost = topmost_by_run(cells)
  cells.map(scanned => {
    run = scanned.cell.run else return if scanned.cell.has_output { :no_number } else { none }
    top = topmost[run]
    if cells[top].cell.number < scanned.cell.number { :same_as(top) } else { none }
  })
}
