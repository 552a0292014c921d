// The game's colors, from the 256 that most terminals have. Color never carries a meaning alone.
import extra/tui { Color, Style }

pub const white: Color = :numbered(231)
pub const ink: Color = :numbered(234)
pub const sun: Color = :numbered(226)
pub const water: Color = :numbered(26)
pub const raindrop: Color = :numbered(117)
pub const wall: Color = :numbered(187)
pub const brick: Color = :numbered(130)
pub const stain: Color = :numbered(124)
pub const metal: Color = :numbered(248)
pub const grass: Color = :numbered(22)

pub const plain = Style {}
pub const strong = Style { bold: true }
pub const faint = Style { dim: true }
pub const good = Style { color: :green, bold: true }
pub const caution = Style { color: :yellow, bold: true }
pub const danger = Style { color: :red, bold: true }
