// How shares and days are written.
import locale
import time { Date }
import ../../share/tally { Tally, whole_day }

// Writes an amount of share in days, as in "1.50".
pub fn days(amount: Int) -> Text { (F64(amount) / F64(whole_day)).to_fixed(2) }

pub fn balance(tally: Tally) -> Text {
  gap = days(tally.behind().abs())
  if gap == days(0) { return "Level" }
  if tally.behind() > 0 { "{gap} days behind" } else { "{gap} days ahead" }
}

// Writes a day as in "Mon, Mar 1".
pub fn short_day(day: Date) -> Text {
  "{locale.weekday_name(day.weekday(), short: true)}, {locale.date(day, :month_and_day)}"
}
