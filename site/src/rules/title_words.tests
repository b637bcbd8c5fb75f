test for_look_alikes {
  "English 10H"    => [" english 10 h "]
  "H.S. Art"       => [" h s art "]
  "A&P"            => [" a p "]
  "Women's Café"   => [" womens cafe "]
  "Algebra 1A (P)" => [" algebra 1 a ", " p "]
  "Biology A-P"    => [" biology a p "]
}

test for_level {
  "English 10H"    => ["english", "10h"]
  "H.S. Art"       => ["hs", "art"]
  "A&P"            => ["a", "p"]
  "Women's Café"   => ["women", "s", "café"]
  "Algebra 1A (P)" => ["algebra", "1a", "p"]
  "Biology A-P"    => ["biology", "ap"]
}
