// What the learner reads before she sets out, and whenever she asks for help.
import extra/term_ui as ui
import extra/tui { Run, Style }
import ./site { flags_in_bundle }
import ./survey { cups_in_canteen }

pub fn show() {
  ui.text(
    "A catchment is all the land whose rain drains to one point. You're standing at a stream gauge (G). Walk the ridges around its catchment, and rope them off. The ground under the rope counts as inside."
  )
  ui.label("")
  ui.text(
    "Water takes the steepest way down. It crosses a flat toward the nearest way off, and fills a hollow until it spills over the lowest rim. Rain on the map's edge always runs off it, whatever the slope."
  )
  ui.text(
    "A diagonal step is about 1.4 times as long (√2), so the same drop is less steep that way. In a tie, water goes to the spot that's nearest a way off its flat or pond (a slope is already off), and if that's a tie too, to the first of N, E, S, W, NE, SE, SW, NW."
  )
  ui.label("")
  key("arrows", "walk, as do h j k l; 7 9 1 3 go diagonally")
  key("f or Space", "plant one of your {flags_in_bundle} flags")
  key("u or Backspace", "pull up your latest flag")
  key("c", "pour one of your {cups_in_canteen} test cups where you stand")
  key("Enter", "back at the gauge, close the loop and call the storm")
  key("v", "switch between shaded hills and height digits")
  key("?", "read this again")
  ui.label("")
  ui.label("Press Enter to go on.", style: Style { bold: true }, align: :center)
}

fn key(name: Str, meaning: Str) {
  ui.styled_text([
    Run { text: name.pad_end(16), style: Style { bold: true } },
    Run { text: meaning },
  ])
}
