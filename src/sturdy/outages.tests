fn slots_missed(text: Str) -> Text? {
  (try Outages.read(text)).spans(10).map(span => "{span.start}..{span.end}").join(" ")
}

test slots_missed {
  "0-4.5,10-20" => "0..45 100..200"
  "0.099-0.101" => "0..2"
  "0.101-0.102" => "1..2"
  "5-6,1-9"     => "50..60 10..90"
  ""            => none
  "3"           => none
  "2-2"         => none
  "1-2,4-3"     => none
  "1-2,"        => none
  "-1-2"        => none
  "1-2-3"       => none
}
