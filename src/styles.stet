// The styles of text that the parts of the screen share.
import extra/tui { Style }

pub const bold = Style { bold: true }
pub const faint = Style { dim: true }
pub const alarm = Style { color: :red, bold: true }
pub const notice = Style { color: :yellow, bold: true }
