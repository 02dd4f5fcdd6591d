import ./helpers { marked, parsed }

test parsed {
  "a dozen"              => "12 cardinal"
  "two dozen"            => "24 cardinal"
  "3 dozen and five"     => "41 cardinal"
  "a hundred dozen"      => "1200 cardinal"
  "two dozen million"    => "24000000 cardinal"
  "half a dozen"         => "6 fraction"
  "quarter dozen"        => "3 fraction"
  "a third of a dozen"   => "4 fraction"
  "two and a half dozen" => "30 fraction"
  "a dozen and a half"   => "18 fraction"
}

test marked {
  "a dozen five"              => "[12] [5]"
  "a dozen and twelve"        => "[12] and [12]"
  "one dozen and two dozen"   => "[12] and [24]"
  "a dozen and half a dozen"  => "[12] and [6]"
  "half a dozen and two"      => "[6] and [2]"
  "a dozen and two hundred"   => "[12] and [200]"
  "a dozen and first"         => "[12] and [1]"
  "a dozen and half were bad" => "[12] and [1/2] were bad"
  "the first half-dozen"      => "the [1] [6]"
  "the first dozen"           => "the [1] dozen"
  "2.50 a dozen"              => "[5/2] [12]"
}
