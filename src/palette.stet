// The screen's colors. The program paints its own dark background, so that white light shows on a
// light terminal too.
import extra/tui { Style }

pub const night: tui.Color = :numbered(233)
pub const carpet: tui.Color = :numbered(235)

pub const plain = Style { color: :numbered(252), background: night }
pub const title = Style { color: :numbered(222), background: night, bold: true }
pub const wall = Style { color: :numbered(250), background: :numbered(239) }
pub const floor = Style { color: :numbered(240), background: carpet }
pub const cursor = Style { color: :numbered(231), background: :numbered(242), bold: true }
