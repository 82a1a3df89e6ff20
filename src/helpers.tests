// What several test files share.
import time { Date }

pub fn date(text: Str) -> Date { Date.read(text) else panic("that isn't a date") }
