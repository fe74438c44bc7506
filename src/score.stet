// Compares the land in a loop with the true catchment.
import ./grid { Area, cell_count }

pub type Verdict = correct | wrong | missed | outside

pub table verdict(is_enclosed: Bool, drains_to_gauge: Bool) -> Verdict {
  true  | true  => :correct
  true  | false => :wrong
  false | true  => :missed
  false | false => :outside
}

pub type Count = Int where 0 <= it <= cell_count
pub data Score { correct: Count = 0, wrong: Count = 0, missed: Count = 0 }

pub fn tally(enclosed: Area, catchment: Area) -> Score {
  claim result.correct
    == range_list(0, cell_count).count(cell => enclosed[cell] and catchment[cell])
  claim result.wrong
    == range_list(0, cell_count).count(cell => enclosed[cell] and not catchment[cell])
  claim result.missed
    == range_list(0, cell_count).count(cell => not enclosed[cell] and catchment[cell])

  // No mistake goes unpunished, and a flawless loop loses nothing.
  claim (result.wrong == 0 and result.missed == 0) == (enclosed == catchment)
  claim every cell in 0..cell_count {
    if enclosed[cell] and catchment[cell] { result.correct > 0 }
  }

  var score = Score {}
  for cell in 0..cell_count {
    match verdict(enclosed[cell], catchment[cell]) {
      :correct => score.correct += 1
      :wrong => score.wrong += 1
      :missed => score.missed += 1
      :outside => {}
    }
  }

  score
}

// The correct cells, as a share of all that are enclosed or should have been. It's rounded down.
pub fn Score.percent(self) -> Int {
  require @correct > 0  // The gauge is in every loop, and in its own catchment.
  claim 0 <= result <= 100
  spec total = @correct + @wrong + @missed
  claim result * total <= 100 * @correct < (result + 1) * total
  claim (result == 100) == (@wrong == 0 and @missed == 0)

  100 * @correct / (@correct + @wrong + @missed)
}

test "each kind of cell is counted" {
  enclosed = grid.area_where(cell => cell < 10)
  catchment = grid.area_where(cell => 3 <= cell < 15)
  expect tally(enclosed, catchment) == Score { correct: 7, wrong: 3, missed: 5 }
}

expect Score { correct: 7, wrong: 3, missed: 5 }.percent() == 46
expect Score { correct: 650, missed: 1 }.percent() == 99
