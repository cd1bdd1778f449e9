// Color only repeats what the words say, so nothing is lost without it.
import extra/tui { Style }
import ./stuck { Verdict }

pub const plain = Style {}
pub const muted = Style { dim: true }
pub const strong = Style { bold: true }
pub const accent = Style { color: :cyan }
pub const calm = Style { color: :green }
pub const alarm = Style { color: :red, bold: true }
pub const doubt = Style { color: :yellow, bold: true }

pub fn of_verdict(verdict: Verdict) -> Style {
  if verdict.is_stuck { alarm } else { plain }
}
