// The season that's open.
import ../rules/sample
import ../rules/season { Season }

pub var current = invented_season()
pub live records = @current.records

fn invented_season() -> Season {
  Season(sample.invented()) catch _ { panic("the invented season breaks a rule") }
}
