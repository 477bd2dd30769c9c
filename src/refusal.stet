// Why a request was refused. The client gets "ERR", the case's name and its explanation.
pub table Refusal       | explanation: Str {
  unknown_command       | "that isn't a command"
  bad_arguments         | "the command has too few or too many words"
  bad_name              | "a name is 1 to 32 of a-z, 0-9, - and _"
  bad_hour              | "an hour is written as 2026-05-01T06, in UTC"
  bad_flow              | "a flow is 0 to 1000000, with at most three decimals"
  bad_factor            | "a factor is 0 to 100, with at most three decimals"
  bad_offset            | "a shift is by -384 to 384 whole hours, and not by 0"
  bad_fade              | "a fade is 0 to 72 whole hours"
  backwards             | "the last hour is before the first"
  too_many_hours        | "a series has at most 384 hours"
  incomplete            | "a forecast gives every valley once, each with the same number of hours"
  stale                 | "the current forecast starts later than this one"
  future                | "those hours are too far ahead of the server's clock"
  no_forecast           | "no forecast has arrived yet"
  no_such_valley        | "the river has no valley of that name"
  no_such_reservoir     | "the river has no reservoir of that name"
  not_signed_in         | "begin with LOGIN and your token"
  bad_token             | "that token isn't known"
  not_a_feed            | "only a feed sends forecasts and measurements"
  too_many_measurements | "a valley holds at most 2000 measured hours outside its forecasts"
  no_reading            | "none of those hours has been measured"
  not_yours             | "you don't look after that valley"
  outside               | "that reaches outside the forecast's hours"
  measured              | "all of those hours have been measured"
  too_large             | "that would make a flow of over 1000000"
  exists                | "the valley already has that very adjustment of yours"
  label_taken           | "the valley has a different adjustment with that label"
  too_many_adjustments  | "a valley holds at most 100 adjustments"
  no_such_adjustment    | "the valley has no adjustment with that label"
  not_a_scale           | "that adjustment is a shift or a redraw"
  moved                 | "a later shift has moved some of its hours, so withdraw that first"
  too_long              | "the line is too long"
  busy                  | "the server is too busy, so try again later"
  not_saved             | "the change couldn't be saved, so try again later"
  unsure                | "the change may or may not have been saved"
}
