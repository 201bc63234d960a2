test parse {
  "1970-01-01T00:00:01.000002Z" => 1_000_002
  "1970-01-01T00:00:01.5"       => 1_500_000
  "1970-01-01T01:00:00+01:00"   => 0
  "1970-02-30T00:00:00"         => none
  ""                            => none
}

test format {
  1_000_002 => "1970-01-01T00:00:01.000002Z"
  -1        => "1969-12-31T23:59:59.999999Z"
}
