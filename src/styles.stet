// Color never carries a meaning alone, so nothing is lost on a terminal that has none.
import extra/tui { Style }

pub const plain = Style {}
pub const muted = Style { dim: true }
pub const heading = Style { bold: true }
pub const shifted = Style { color: :cyan }
pub const added_breath = Style { color: :green }
pub const awkward = Style { color: :yellow, bold: true }
pub const mistake = Style { color: :red, bold: true }
