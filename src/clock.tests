test parse {
  "0:00:00"       => 0
  "8:01:02"       => 28_862_000
  "08:01:02.5"    => 28_862_500
  "08:01:02.05"   => 28_862_050
  "08:01:02.005"  => 28_862_005
  "47:59:59.999"  => 172_799_999
  "48:00:00"      => none
  "08:60:00"      => none
  "08:00:60"      => none
  "08:00"         => none
  "08:00:00."     => none
  "08:00:00.1234" => none
  "08:00:001"     => none
  "-8:00:00"      => none
  "8:0:0"         => none
  ""              => none
}

test parse_shift {
  "+37.25"                => 37_250
  "-3600"                 => -3_600_000
  "-0.001"                => -1
  "+007.5"                => 7500
  "-0"                    => 0
  "+172799.999"           => 172_799_999
  "-172799.999"           => -172_799_999
  "+172800"               => none
  "-172800"               => none
  "+99999999999999999999" => none
  "37"                    => none
  "+1.2345"               => none
  "+1."                   => none
  "+.5"                   => none
  "+-1"                   => none
  "+1e3"                  => none
  "+0:00:01"              => none
  "+"                     => none
  ""                      => none
}

test text {
  0           => "00:00:00.000"
  28_862_050  => "08:01:02.050"
  360_000_001 => "100:00:00.001"
}

test "a time reads back as it was written" (time: Time) { expect parse(text(time)) == time }
