test parse {
  "0:00:00"       => 0
  "8:01:02"       => 28_862_000
  "08:01:02.5"    => 28_862_500
  "08:01:02.05"   => 28_862_050
  "08:01:02.005"  => 28_862_005
  "47:59:59.999"  => 172_799_999
  "48:00:00"      => none
  "08:60:00"      => none
  "08:00:60"      => none
  "08:00"         => none
  "08:00:00."     => none
  "08:00:00.1234" => none
  "08:00:001"     => none
  "-8:00:00"      => none
  "8:0:0"         => none
  ""              => none
}

test text {
  0           => "00:00:00.000"
  28_862_050  => "08:01:02.050"
  360_000_001 => "100:00:00.001"
}

test "a time reads back as it was written" (time: Time) { expect parse(text(time)) == time }
