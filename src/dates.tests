import ./samples { day }

fn date_for(text: Str) -> Text? { "{(try When.read(text)).date(samples.timeline())}" }

test date_for {
  "at submission"                  => "2027-01-15"
  "at publication"                 => "2027-08-31"
  "1 day after acceptance"         => "2027-04-11"
  "90 days after acceptance"       => "2027-07-09"
  "3 months after acceptance"      => "2027-07-10"
  "6 months after publication"     => "2028-02-29"
  "18 months after publication"    => "2029-02-28"
  "2030-01-01"                     => "2030-01-01"
  ""                               => none
  "6 months"                       => none
  "-1 months after publication"    => none
  "10000 months after publication" => none
  "6 months after printing"        => none
  "2027-02-30"                     => none
}

test "one day or month is written in the singular" {
  text = "{each("1 day", "1 month", "0 days", "2 months", "1000 days")} after publication"
  expect When.read(text).map(when => "{when}") == text
}

test "a When reads back as it was written" (when: When) { expect When.read("{when}") == when }

test "a period includes its first and last days" {
  year = Period { from: day("2027-01-01"), until: day("2027-12-31") }
  expect year.includes(day(each("2027-01-01", "2027-12-31")))
  expect not year.includes(day(each("2026-12-31", "2028-01-01")))
}

test "dates that are out of order are refused" {
  backward = `{"submitted":"2027-01-01","accepted":"2027-03-01","published":"2027-02-01"}`
  expect json.decode<Timeline>(backward) fails json.Error { .. }
  expect json.decode<Period>(`{"from":"2027-01-02","until":"2027-01-01"}`) fails json.Error { .. }
}
