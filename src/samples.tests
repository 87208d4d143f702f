// Helpers and sample data that the tests share.
import time { Date }

pub fn date(text: Str) -> Date { Date.parse(text) else panic("{text} isn't a date") }
