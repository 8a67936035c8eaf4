// The year that's being pointed at, whose supporting words light up in the paragraph.
import ./desk
import ./rules/finding { finding_on }
import ./rules/years { Year }

pub var year: Year? = none

pub live finding = @year.map(pointed => finding_on(desk.reading.timeline, pointed))

pub fn point_at(pointed: Year) { @year = pointed }

pub fn clear() { @year = none }
