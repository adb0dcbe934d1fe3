test is_date {
  "31.10.2026"    => true
  "1.1.2027,"     => true
  "31.10.26"      => false
  "32.10.2026"    => false
  "10.13.2026"    => false
  "02.05.0000"    => false
  "10.06.2010.00" => false
}
