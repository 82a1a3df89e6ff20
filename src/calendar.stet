// The cooperative's dates, which are those of Buenos Aires.
import time { Date }
import tzdata
import zone { Zone }

const home: Zone = tzdata.load("America/Argentina/Buenos_Aires") else panic("tzdata has this zone")

pub fn date_of(moment: Moment) -> Date { home.to_local(moment).date }

// Returns RFC 3339 text, in local time.
pub fn local_text(moment: Moment) -> Text { home.format("%FT%T%:z", moment) }
