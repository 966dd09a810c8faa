test dollars {
  0                           => "$0.00"
  5                           => "$0.05"
  99_999                      => "$999.99"
  100_000                     => "$1,000.00"
  10_000_000_000              => "$100,000,000.00"
  100_000_000_000_000_000_001 => "$1,000,000,000,000,000,000.01"
}
