// Sums up the gaps that the server reports.
import ../../src/board { BoardShift, SeatCover }

pub data Shortage { key name: Text, shift_count: Int }

// How many shifts lack someone in each seat, with the worst seat first.
pub fn shortages(shifts: [BoardShift]) -> List<Shortage> {
  var counts = Map<Text, Int>()
  for listed in shifts {
    for seat in listed.seats { counts.get_or_insert(seat.name, 0) += min(seat.empty, 1) }
  }

  counts
    .map((name, shift_count) => Shortage { name, shift_count })
    .filter(it => it.shift_count > 0)
    .sorted_by(it => -it.shift_count)
}

// As in ["Driver", "2 × Firefighter"].
pub fn missing(seats: [SeatCover]) -> List<Text> {
  seats.filter(seat => seat.empty > 0).map(seat => {
    if seat.empty == 1 { seat.name } else { "{seat.empty} × {seat.name}" }
  })
}
