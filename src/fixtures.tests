// Helpers that the other tests share.
import time { Date }

pub fn date(text: Str) -> Date { Date.parse(text) else panic("a test's date is well formed") }
