test split {
  ""                     => []
  " \"go\tnorth!\" "     => ["go", "north"]
  "dr. pell,come here"   => ["dr", "pell", "come", "here"]
  "x pell's hat, please" => ["x", "pell's", "hat", "please"]
  "wait until 11.15."    => ["wait", "until", "11.15"]
  "? rules"              => ["?", "rules"]
  "n.e"                  => none
  "wait until 11.75"     => none
  "telescope, come here" => none
}
