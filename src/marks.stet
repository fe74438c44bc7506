// The symbols that stand on the map. Each has its own glyph, so none depends on its color.
import extra/tui { Style }
import ./paint { Paint, hex }

pub table Mark | glyph: Str | ink: Paint    | badge: Paint? {
  walker       | "@"        | hex(0xffffff) | hex(0x111111)
  gauge        | "G"        | hex(0x111111) | hex(0xffe033)
  flag         | "⚑"        | hex(0xffffff) | hex(0x7a1fa2)
  rope         | "●"        | hex(0x4a0d6b) | none
  loose_rope   | "○"        | hex(0x4a0d6b) | none
}

// A mark with no badge lets the ground show behind it.
pub fn Mark.style(self, ground: Paint) -> Style {
  Style { color: @ink.color(), background: (@badge else ground).color(), bold: true }
}
