// The symbols that stand on the map. Each has its own glyph, so none depends on its color.
import extra/tui { Style }
import ./paint { Paint, hex }
import ./score { Verdict }

const trail_ink = hex(0x03185c)

pub table Mark | glyph: Str | ink: Paint    | badge: Paint? | plain_ink: tui.Color {
  walker       | "@"        | hex(0xffffff) | hex(0x111111) | :usual
  gauge        | "G"        | hex(0x111111) | hex(0xffe033) | :yellow
  flag         | "⚑"        | hex(0xffffff) | hex(0x7a1fa2) | :magenta
  rope         | "●"        | hex(0x4a0d6b) | none          | :magenta
  loose_rope   | "○"        | hex(0x4a0d6b) | none          | :magenta
  cup_in       | "Y"        | hex(0xffffff) | hex(0x0b46c4) | :cyan
  cup_out      | "N"        | hex(0xffffff) | hex(0xa8430a) | :red
  drop         | "♦"        | hex(0xffffff) | hex(0x0b46c4) | :cyan
  rain         | "/"        | trail_ink     | none          | :cyan
  runoff       | "•"        | trail_ink     | none          | :cyan
  wrong        | "x"        | hex(0x2b0000) | none          | :red
  missed       | "+"        | hex(0x2b1800) | none          | :yellow
  to_north     | "↑"        | trail_ink     | none          | :cyan
  to_east      | "→"        | trail_ink     | none          | :cyan
  to_south     | "↓"        | trail_ink     | none          | :cyan
  to_west      | "←"        | trail_ink     | none          | :cyan
  to_northeast | "↗"        | trail_ink     | none          | :cyan
  to_southeast | "↘"        | trail_ink     | none          | :cyan
  to_southwest | "↙"        | trail_ink     | none          | :cyan
  to_northwest | "↖"        | trail_ink     | none          | :cyan
}

// The mark that water leaves as it runs to a neighboring cell.
pub table trail(dx: Int, dy: Int) -> Mark {
  0  | -1 => :to_north
  1  | 0  => :to_east
  0  | 1  => :to_south
  -1 | 0  => :to_west
  1  | -1 => :to_northeast
  1  | 1  => :to_southeast
  -1 | 1  => :to_southwest
  -1 | -1 => :to_northwest
  _  | _  => panic("water only runs to a neighbor")
}

// `stain` is the verdict that the storm has colored this ground with, if it has.
pub fn Mark.style(self, ground: Paint, stain: Verdict?) -> Style {
  Style {
    color: @ink_on(ground, stain).color(),
    background: (@badge else ground).color(),
    bold: true,
  }
}

// A mistake's own ink only suits its stain. Without that, as when she mends, it has to stand out
// from any land or water. Otherwise a mark with no badge turns pale where the ground is dark.
fn Mark.ink_on(self, ground: Paint, stain: Verdict?) -> Paint {
  if @is_mistake() and stain is none { return ground.clearest_ink() }
  if @badge is none and ground.is_dark() { @ink.mix(paint.white, 0.85) } else { @ink }
}

pub fn Mark.is_mistake(self) -> Bool { self is :wrong | :missed }

// For the map of digits, which keeps to the terminal's own colors.
pub fn Mark.plain_style(self) -> Style {
  Style { color: @plain_ink, bold: true, reverse: @badge is not none or @is_mistake() }
}

// The storm's color for a cell, which lets some of the relief show through.
pub fn stained(ground: Paint, verdict: Verdict) -> Paint {
  match verdict {
    :correct => ground.mix(hex(0x2aa9e0), 0.55)
    :wrong => ground.mix(hex(0xff3b30), 0.8)
    :missed => ground.mix(hex(0xffc400), 0.85)
    :outside => ground.without_warmth().mix(hex(0x303030), 0.5)
  }
}

pub table for_verdict(verdict: Verdict) -> Mark? {
  :wrong               => :wrong
  :missed              => :missed
  :correct or :outside => none
}
