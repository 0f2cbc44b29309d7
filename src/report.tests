test rate {
  0.0       => "0"
  0.001     => "0.001000"
  12.345678 => "12.35"
  999.4     => "999.4"
  999.96    => "1,000"
  1234567.8 => "1,234,568"
}

test signed_percent {
  0.256   => "+25.6%"
  -0.03   => "-3.0%"
  -0.0004 => "0.0%"
}

// With a top gain of 9, the baseline takes four cells.
test bar {
  0.0, 9.0    => "░░░░"
  0.5, 9.0    => "░░░░██"
  0.625, 9.0  => "░░░░██▌"
  -0.25, 9.0  => "░░░·"
  -0.999, 9.0 => "····"
  9.0, 9.0    => "░░░░████████████████████████████████████"
}
