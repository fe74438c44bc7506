// The field notes beside the map.
import extra/term_ui as ui
import extra/tui { Frame, Run, Style }
import ./app { App, Look }
import ./drainage { Drainage }
import ./grid { Cell }
import ./marks { Mark }
import ./paint { Paint }
import ./relief { Shades }
import ./score { Score, Verdict }

const heading = Style { bold: true }

pub fn show(app: App) {
  ui.label("Hills {app.survey.site.seed}", style: heading)
  ui.label("Flags left {app.survey.flags_left()}")
  cups = if app.survey.outcome is none { "{app.survey.cups_left()}" } else { "plenty" }
  ui.label("Cups left  {cups}")
  ui.label("")
  ui.label("Heights here (m)", style: heading)
  ui.canvas(
    height: :fixed(3),
    (edit frame) => draw_heights(edit frame, app.survey.site.drainage, app.survey.walker),
  )
  ui.label("")
  if app.final_score() is some(score) { score_card(app.look, score, app.is_retry) }
  ui.spacer()
  if app.survey.is_mending() {
    legend(app.look, :wrong, "still wrong")
    legend(app.look, :missed, "still missed")
  }

  legend(app.look, :walker, "you")
  legend(app.look, :gauge, "gauge")
  legend(app.look, :flag, "flag")
  legend(app.look, :rope, "rope")
  if app.survey.outcome is none {
    legend(app.look, :cup_in, "ran to gauge")
    legend(app.look, :cup_out, "ran elsewhere")
  }

  if app.look is :shaded { height_scale(app.shades()) } else { ui.label("0 low  9 high") }
}

fn score_card(look: Look, score: Score, is_retry: Bool) {
  ui.label("Match {score.percent()}%", style: heading)
  score_line(look, :correct, score.correct)
  score_line(look, :wrong, score.wrong)
  score_line(look, :missed, score.missed)
  if is_retry { ui.label("(retry)", style: heading) }
}

fn score_line(look: Look, verdict: Verdict, count: Int) {
  ground = marks.stained(relief.tint(0.7), verdict)
  swatch = match marks.for_verdict(verdict) {
    some(mark) => sample(look, mark, ground, verdict)
    none => Run {
      text: " ",
      style: Style { background: if look is :shaded { ground.color() } else { :cyan } },
    }
  }

  number = "{count}".pad_start(4)
  ui.styled_text([swatch, Run { text: " {verdict.name.pad_end(8)}{number}" }])
}

// The levels of her own cell and its neighbors. A pond's is marked with a ~.
fn draw_heights(edit frame: Frame, drainage: Drainage, walker: Cell) {
  frame.put(5, 1, reading(drainage, walker), Style { reverse: true })
  for direction in grid.Direction.all {
    cell = grid.neighbor(walker, direction) else continue
    is_lower = drainage.level(cell) < drainage.level(walker)
    frame.put(5 + 5 * direction.dx, 1 + direction.dy, reading(drainage, cell), Style {
      dim: is_lower,
    })
  }
}

fn reading(drainage: Drainage, cell: Cell) -> Text {
  "{if drainage.is_pond(cell) { "~" } else { " " }}{drainage.level(cell)} "
}

fn legend(look: Look, mark: Mark, meaning: Str) {
  ui.styled_text([sample(look, mark, relief.tint(0.7), none), Run { text: " {meaning}" }])
}

fn sample(look: Look, mark: Mark, ground: Paint, stain: Verdict?) -> Run {
  Run {
    text: mark.glyph,
    style: if look is :shaded { mark.style(ground, stain) } else { mark.plain_style() },
  }
}

fn height_scale(shades: Shades) {
  tints = List.filled_by(7, i => relief.tint(F64(i) / 6.0))
  swatches =
    tints.map(tint => Run { text: " ", style: Style { background: shades.of_land(tint).color() } })

  ui.styled_text([Run { text: "low " }] + swatches + [Run { text: " high" }])
}
