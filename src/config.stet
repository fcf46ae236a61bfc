// The operator's list of lenders, and the limits on their converters.
import json { Json }
import time
import ./availability { Threshold }
import ./nights { MaxAge }

type Positive = Int where it >= 1
type TimeLimit = time.Seconds where it > 0s, "must be more than 0"
type Words = List<Text> where not it.is_empty(), "must name a program"

pub data Converter is Json { command: Words, timeout_seconds: TimeLimit? }

pub data Config is Json {
  easy_to_borrow_copies: Threshold,
  timeout_seconds: TimeLimit,
  max_output_bytes: Positive,
  max_running: Positive = 8,
  max_stale_nights: MaxAge? = none,
  lenders: Map<Text, Converter>,
}
  where not lenders.is_empty(), "there has to be at least one lender",
    lenders.all((name, _) => is_lender_name(name)),
    "a lender's name can't be blank or have control characters"

fn is_lender_name(name: Str) -> Bool {
  not name.is_blank() and not name.chars.any(c => c.is_unsafe_to_print())
}

pub fn Config.time_limit(self, converter: Converter) -> Duration {
  converter.timeout_seconds else @timeout_seconds
}
