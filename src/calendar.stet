// Documents are dated, and months end, by the calendar in Estonia.
import time
import zone

const estonia = zone.parse_posix("EET-2EEST,M3.5.0/3,M10.5.0/4") else panic("that's a valid zone")

pub fn today_in_estonia() -> time.Date { estonia.to_local(Clock.now()).date }
