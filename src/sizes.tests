test read_length {
  "10"                   => 10
  "12.5"                 => 12.5
  "0.25"                 => 0.25
  ".25"                  => 0.25
  "007.50"               => 7.5
  ""                     => none
  "."                    => none
  "5."                   => none
  "0.125"                => none
  "1.500"                => none
  "1e1"                  => none
  "1.e1"                 => none
  "+5"                   => none
  "-0"                   => none
  "1,5"                  => none
  "1.2.3"                => none
  " 5"                   => none
  "5mm"                  => none
  "99999999999999999999" => none
}

test with_commas {
  0         => "0"
  0.05      => "0.05"
  420       => "420"
  1000      => "1,000"
  2891.6    => "2,891.6"
  1234567.5 => "1,234,567.5"
}

test "a length that's written is read back" (length: Mm) {
  if length >= 0 { expect read_length(plain(length)) == length }
}
