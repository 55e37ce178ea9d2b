// The screen's colors. The program paints its own dark background, so that white light shows on a
// light terminal too.
import extra/tui { Style }
import ./color { Color }
import ./floor { Furniture }

pub const night: tui.Color = :numbered(233)
pub const carpet: tui.Color = :numbered(235)

pub const plain = Style { color: :numbered(252), background: night }
pub const muted = Style { color: :numbered(245), background: night }
pub const triumph = Style { color: :numbered(16), background: :numbered(120), bold: true }
pub const title = Style { color: :numbered(222), background: night, bold: true }
pub const wall = Style { color: :numbered(250), background: :numbered(239) }
pub const bare_floor = Style { color: :numbered(240), background: carpet }
pub const cursor = Style { color: :numbered(231), background: carpet, bold: true }
pub const window = Style { color: :numbered(16), background: :numbered(229), bold: true }
pub const glass = Style { color: :numbered(195), background: :numbered(60), bold: true }

pub const fur: tui.Color = :numbered(179)
pub const red_patch: tui.Color = :numbered(52)
pub const dog = Style { color: :numbered(16), background: fur, bold: true }
pub const near_dog = Style { color: :numbered(137), background: carpet }
pub const nose = Style { color: :numbered(218), background: carpet, bold: true }
pub const alarm = Style { color: :numbered(231), background: :numbered(160), bold: true }

pub table ink(shade: Color) -> tui.Color {
  :dark    => :numbered(240)
  :red     => :numbered(196)
  :green   => :numbered(46)
  :blue    => :numbered(63)
  :yellow  => :numbered(226)
  :cyan    => :numbered(51)
  :magenta => :numbered(201)
  :white   => :numbered(231)
}

pub table upholstery(kind: Furniture) -> Style {
  :sofa      => Style { color: :numbered(96), background: :numbered(53) }
  :shelf     => Style { color: :numbered(137), background: :numbered(58) }
  :table_top => Style { color: :numbered(130), background: :numbered(94) }
  :plant     => Style { color: :numbered(71), background: :numbered(22) }
}
