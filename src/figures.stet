// How figures are written in the user's files.
import time
import ./light { DailyHours, Hours, Lux }

// Says whether this is a number, a date or seven weekday hours.
pub fn is_figure(text: Str) -> Bool {
  text.to_float() is not none or time.Date.parse(text) is not none or parse_week(text) is not none
}

pub fn parse_lux(text: Str) -> Lux? { Lux.of(try text.to_int()) }

// Reads the hours of every day, or of each weekday from Monday.
pub fn parse_week(text: Str) -> [DailyHours; 7]? {
  words = text.words().list()
  if words.size != 1 and words.size != 7 { return none }
  var week: [DailyHours; 7] = [0; 7]
  for weekday in 0..7 {
    word = if words.size == 1 { words[0] } else { words[weekday] }
    week[weekday] = try DailyHours.of(try Hours.read(word))
  }

  week
}
