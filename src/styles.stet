// The looks that several screens share.
import extra/tui { Style }
import ./layout { Role }

pub const warning = Style { color: :red }

pub table line_style(role: Role) -> Style {
  :heading  => Style { color: :cyan, bold: true }
  :item     => Style {}
  :route(_) => Style { dim: true }
  :total    => Style { bold: true }
}
