test rate {
  0.0       => "0"
  0.001     => "0.001000"
  12.345678 => "12.35"
  999.4     => "999.4"
  999.96    => "1,000"
  1234567.8 => "1,234,568"
}
