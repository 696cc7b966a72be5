// The lodge's calendar, which guests and managers share wherever they are.
import time

// Amazon Time is four hours behind UTC all year.
const behind_utc = 4h

pub fn lodge_date(moment: Moment) -> time.Date { time.date(moment - behind_utc) }

expect "{lodge_date(time.parse("2027-03-02T03:59:59Z") else never)}" == "2027-03-01"
expect "{lodge_date(time.parse("2027-03-02T04:00:00Z") else never)}" == "2027-03-02"
