// The days on which a shop is shut.
import json { Json }
import time { Date }
import ./values { Day }

pub type Weekday = monday | tuesday | wednesday | thursday | friday | saturday | sunday
pub Weekday is Json

// It includes both dates, and with no `to` it's for good.
pub data Period { from: Day, to: Day? }
  where to is none or (to is some(last) and from <= last), "can't end before it begins"

pub Period is Json { writes_null = true }

const max_periods = 50

pub type Periods = List<Period> where it.size <= max_periods

pub data ShutDays { weekdays: List<Weekday> = [], periods: Periods = [] }
pub ShutDays is Json { is_saved = true }

pub fn ShutDays.covers(self, date: Date) -> Bool {
  claim result
    == ((any weekday in @weekdays { Int(weekday) + 1 == date.weekday() })
      or (any period in @periods { is_within(date, period) }))

  @weekdays.has(Weekday.all[date.weekday() - 1])
    or @periods.any(period => period.from <= date <= (period.to else date))
}

// ## Proofs

spec fn is_within(date: Date, period: Period) -> Bool {
  has_ended = period.to is some(last) and last.day_number() < date.day_number()
  period.from.day_number() <= date.day_number() and not has_ended
}
