// The days on which a shop is shut.
import json { Json }
import ./values { Day }

pub type Weekday = monday | tuesday | wednesday | thursday | friday | saturday | sunday
pub Weekday is Json

// It includes both dates, and with no `to` it's for good.
pub data Period { from: Day, to: Day? }
  where to is none or (to is some(last) and from <= last), "can't end before it begins"

pub Period is Json { writes_null = true }

const max_periods = 50

pub type Periods = List<Period> where it.size <= max_periods

pub data ShutDays { weekdays: List<Weekday> = [], periods: Periods = [] }
pub ShutDays is Json { is_saved = true }
