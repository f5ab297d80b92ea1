test is_settled {
  "ch10", "ch10a"                  => true
  "ch10a", "ch10b"                 => false
  "ch10 The Gate", "ch10.5"        => true
  "00 prologue", "ch1"             => false
  "Vol.9", "Vol.10"                => true
  "ch1.09", "ch1.10"               => true
  "ch1.5", "ch1.05a"               => false
  "ch1.2.9", "ch1.2.10"            => false
  "第１０．５話", "第１０．２５話" => false
  "第十.五話", "第十.二五話"       => false
  "第十.五話", "第十.七五話"       => true
}
