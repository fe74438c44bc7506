// What the learner reads before she sets out, and whenever she asks for help.
import extra/term_ui as ui
import extra/tui { Run, Style }
import ./site { flags_in_bundle }
import ./survey { cups_in_canteen }

// An 80 by 24 screen hasn't room for both at once.
pub table Page | title: Str {
  rules        | "Walk the Watershed (1 of 2)"
  keys         | "Walk the Watershed (2 of 2)"
}

pub fn Page.next(self) -> Page? { Page.all.get(Int(self) + 1) }

pub fn show(page: Page) {
  match page {
    :rules => rules()
    :keys => keys()
  }

  ui.label("")
  ui.label("Press Enter to go on.", style: Style { bold: true }, align: :center)
}

fn rules() {
  ui.text(
    "A catchment is all the land whose rain drains to one point. You're standing at a stream gauge (G). Walk the ridges around its catchment, and rope them off. The ground under the rope counts as inside."
  )
  ui.label("")
  ui.text(
    "Water takes the steepest way down. It crosses a flat toward the nearest way off, and fills a hollow until it spills over the lowest rim. Rain on the map's edge always runs off it, whatever the slope."
  )
  ui.text(
    "A diagonal step is about 1.4 times as long (√2), so the same drop is less steep that way. The 1.4 is only for steepness: on a flat or pond, \"nearest\" means the fewest steps, with a diagonal as one step."
  )
  ui.text(
    "In a tie, water goes to the spot that's nearest a way off its flat or pond (a slope is already off), and if that's a tie too, to the first of N, E, S, W, NE, SE, SW, NW."
  )
}

fn keys() {
  key("arrows", "walk, as do h j k l; 7 9 1 3 go diagonally")
  key("f or Space", "plant one of your {flags_in_bundle} flags")
  key("c", "pour one of your {cups_in_canteen} test cups where you stand")
  key("Enter", "back at the gauge, close the loop and call the storm")
  ui.label("")
  key("g", "grab the flag that you stand on, and carry it,")
  key("", "or grab laid rope, to carry a new flag for it")
  key("g, f or Space", "set down the flag that you're carrying")
  key("Esc", "cancel the grab")
  key("d", "remove the flag that you stand on")
  key("u or Backspace", "undo your latest planting, move, addition or removal")
  key("m", "after the storm, mend your loop as a retry; each")
  key("", "x (wrong) and + (missed) stays until you mend it")
  key("n, p", "go on to the next hills, or back to the previous,")
  key("", "after the storm or if you have all your flags and cups")
  ui.label("")
  key("v", "switch between shaded hills and height digits")
  key("?", "read this again")
}

fn key(name: Str, meaning: Str) {
  ui.styled_text([
    Run { text: name.pad_end(16), style: Style { bold: true } },
    Run { text: meaning },
  ])
}
