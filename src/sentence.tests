fn role_of_ladder(line: Str) -> Role? { (try Sentence.of(line)).ladder }

test role_of_ladder {
  "stand the ladder by the churn" => :object
  "take down the ladder"          => :object
  "please stand by the ladder"    => :landmark
  "get down the ladder"           => :landmark
  "get on to the ladder"          => :foothold
  "get on the churn"              => none
}

fn wanted_in(line: Str) -> Wanted? { Sentence.of(line)?.asks_for }

test wanted_in {
  "ask pell to go north"            => :nothing
  "ask pell for the hat"            => :thing
  "ask for dr pell to go north"     => :pell
  "ask for pell to go for the boat" => :thing
  "ask for dr pell's bucket"        => :thing_of_pells
}
