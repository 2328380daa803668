import time { Date }

pub fn day(text: Str) -> Date { Date.parse(text) else panic("{text} isn't a date") }
