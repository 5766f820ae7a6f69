// What's been put in a date field. It's kept as text, since a field that holds a Date doesn't
// report one that's half typed, and an entry would then take the day that it had before.
import time
import ../rules/records { Day }

pub type DateField { typed: Text? = none, pub readonly last_whole_day: Day? = none }

// `day` is none while the text is blank, half typed or impossible.
pub data Reading { text: Text, day: Day? }

pub fn DateField.new(day: Day? = none) -> DateField { DateField { last_whole_day: day } }

// Returns the day, if the text is a whole one.
pub fn DateField.type_in(edit self, text: Str) -> Day? {
  @typed = text
  day = try day_in(text)
  @last_whole_day = day
  day
}

pub fn DateField.read(self, until_set: Day) -> Reading {
  text = @typed else "{time.Date.from_day_number(@last_whole_day else until_set)}"
  Reading { day: day_in(text), text }
}

fn day_in(text: Str) -> Day? { time.Date.parse(text)?.day_number() }
