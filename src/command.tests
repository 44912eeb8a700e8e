fn order(line: Str) -> Order? {
  if parse(line) is some(:order(found)) { found } else { none }
}

test order {
  "n"                                     => :go(:direction(:north))
  "  Go to the BARN. "                    => :go(:place(:barn))
  "watch the goat"                        => :follow(:goat)
  "pick up the ladder"                    => :take_ladder
  "put the ladder down"                   => :drop_ladder
  "lower ladder"                          => :drop_ladder
  "put up ladder"                         => :raise_ladder
  "hold ladder"                           => :hold_ladder
  "Steady the ladder!"                    => :hold_ladder
  "hold on to the ladder"                 => :hold_ladder
  "move the ladder to the barn"           => :move_ladder(:place(:barn))
  "lean the ladder against the pear tree" => :move_ladder(:place(:orchard))
  "drop a handful of corn"                => :scatter
  "lay a trail of corn to the barn"       => :lay_trail(:place(:barn))
  "lay a corn trail west"                 => :lay_trail(:direction(:west))
  "persuade the astronomer to stand in the pond" => :persuade(:place(:pond))
  "Dr. Pell, come here!"                  => :persuade(:here)
  "ask pell to go south"                  => :persuade(:direction(:south))
  "z"                                     => :wait(5)
  "wait 20 minutes"                       => :wait(20)
  "wait 3 turns"                          => :wait(15)
  "wait until 11:05"                      => :wait_until(665)
  "wait till 11"                          => :wait_until(660)
  "wait for the eclipse"                  => :wait_for_eclipse
}

test "every place can be named, by itself or by its perch" {
  place = each(Place.all)
  expect order("go to the {place.title}") == :go(:place(place))
  expect order("lean the ladder against {place.perch.title}") == :move_ladder(:place(place))
}

test "every direction can be given, in full or by its letter" {
  direction = each(Direction.all)
  expect order(direction.name) == :go(:direction(direction))
    and order(direction.name[..1]) == :go(:direction(direction))
}

test "every creature can be named as the narrator names it" {
  who = each(Creature.all)
  expect order("follow {who.title}") == :follow(who)
  expect query("examine {who.title}") == :examine(:creature(who))
}

fn query(line: Str) -> Query? {
  if parse(line) is some(:query(found)) { found } else { none }
}

expect parse("Undo.") == :undo and parse("restart") == :again and parse("q") == :quit

test query {
  "l"                              => :look
  "look at Maureen"                => :examine(:creature(:maureen))
  "x sun"                          => :examine(:sky)
  "talk to the astronomer"         => :talk(:astronomer)
  "ask the goat to go north"       => :talk(:goat)
  "put Maureen on the weathervane" => :handle(:maureen)
  "lay a trail of corn"            => :unfinished(:where_trail)
  "persuade the astronomer to stand somewhere else" => :unfinished(:where_to_stand)
  "?"                              => :help
  "chances"                        => :ask(:chances)
  "Can I win?"                     => :ask(:chances)
  "advice"                         => :ask(:advice)
  "What now?"                      => :ask(:advice)
  "PLAN"                           => :ask(:plan)
}

test "a line that's only partly understood is not understood" {
  line = each(
    "",
    "go to the moon",
    "take ladder and go north",
    "don't scatter corn",
    "n n",
    "wait -5",
    "wait 99999999999999999999",
    "wait until 11:60",
    "wait until 11:75",
    "wait until 24:00",
    "wait until 25:00",
    "é",
  )
  expect parse(line) is none
}

test "any line can be read" (line: Text) { _ = parse(line) }

test "a line about something else isn't taken for an order" {
  line = each(
    "kick the bucket",
    "move the scarecrow",
    "grab the ladder in the barn",
    "talk to Dr Pell in the yard",
    "wait in the sun",
    "wait to 11",
    "hold the goat",
    "hold the ladder in the barn",
    "hold",
    "wait until 11:3",
    "follow",
    "lay",
  )
  expect order(line) is none
}

expect order("take the ladder here") == :take_ladder

// Every way to name a place: by itself, or by its perch.
fn place_names() -> List<(Text, Place)> {
  Place.all.flat_map(place => [("the {place.title}", place), ("{place.perch.title}", place)])
}

const going_verbs: List<Text> = ["go", "walk", "run", "enter", "visit"]

const handling_verbs: List<Text> = [
  "move", "carry", "drag", "bring", "push", "shove", "shoo", "kick", "pet", "take", "get", "grab",
  "pick", "lift", "catch", "put", "set", "place", "drop", "lower", "raise", "lean", "prop", "erect",
  "stand", "lay", "make", "throw",
]

const whither: List<Text> = ["to", "toward", "towards", "into", "onto", "over to"]
const whereabouts: List<Text> = ["in", "at", "on", "by", "against", "over by"]

test "the player goes to a place when told to, and not when told to handle it" {
  (name, place) = each(place_names())
  for verb in going_verbs { expect order("{verb} {name}") == :go(:place(place)) }
  for verb in going_verbs + ["move"] {
    for link in whither { expect order("{verb} {link} {name}") == :go(:place(place)) }
  }

  for verb in handling_verbs {
    for link in whereabouts + ["", "over"] { expect order("{verb} {link} {name}") is none }
  }
}

test "saying where something is doesn't send it there" {
  (name, place) = each(place_names())
  for link in whither {
    expect order("take the ladder {link} {name}") == :move_ladder(:place(place))
  }

  for link in whereabouts {
    for start in ["take the ladder", "grab the ladder", "talk to pell", "greet pell", "wait"] {
      expect order("{start} {link} {name}") is none
    }
  }
}

test "a wait is for a length of time or until one, and not in a place" {
  link = each(whereabouts + whither)
  expect order("wait {link} {each("11", "11 minutes", "2 turns")}") is none
  expect order("wait {each(whereabouts)} the {each("sun", "moon", "sky")}") is none
}

test "a time has two digits for its minutes" {
  (minute, mark) = (each(0..60), each(":", "."))
  for digits in ["{minute}", minute.zero_pad(2), minute.zero_pad(3)] {
    expected: Order? = if digits.size == 2 { :wait_until(600 + minute) } else { none }
    expect order("wait until 10{mark}{digits}") == expected
  }
}

test "a verb by itself only takes time if it needs nothing more" {
  verb = each(going_verbs + handling_verbs + ["follow", "ask", "tell", "talk", "persuade", "trail"])
  expect order(verb) == if verb == "throw" { some(Order.scatter) } else { none }
  expect order(each("wait", "watch")) == :wait(5) and order("scatter") == :scatter
}

// A line of each shape that has more than one word.
const sentences: List<Text> = [
  "go to the barn",
  "follow dr pell",
  "please take the ladder north",
  "take ladder e please",
  "put the ladder down",
  "raise ladder s",
  "hold the ladder",
  "scatter corn n",
  "lay a trail west",
  "ask pell to stand in the pond",
  "dr pell go north",
  "doctor come here",
  "astronomer go east",
  "move the telescope north",
  "wait 20 minutes",
  "wait until 11.15 am",
  "wait for the eclipse",
  "x dr pell's hat",
  "climb the ladder north",
  "take maureen north",
  "ask goat to go north",
  "move the ladder",
  "can i win",
  "what now",
  "new game",
]

test "a mark between two words is only understood after Dr, or as a comma by a name or PLEASE" {
  sentence = each(sentences)
  expect parse(sentence) is not none
  words = sentence.words().list()
  for at in 1..words.size {
    (head, tail) = (words[..at].join(" "), words[at..].join(" "))
    takes_comma =
      words[at - 1] is "pell" | "doctor" | "astronomer" | "please" or words[at] == "please"
    for mark in [".", ",", "!", "?", "...", ",!", ".\""] {
      if words[at - 1] == "dr" or (mark == "," and takes_comma) {
        expect parse("{head}{mark} {tail}".upper_ascii()) == parse(sentence)
      } else {
        for gap in ["{mark}", "{mark} ", " {mark}", " {mark}\t"] {
          expect parse("{head}{gap}{tail}") is none
        }
      }
    }
  }
}

test "a mark before the first word or after the last changes nothing" {
  (sentence, mark) = (each(sentences), each(".", ",", "!", "?", "?!", " . "))
  for line in ["{sentence}{mark}", "{mark}{sentence}", "\"{sentence}{mark}\""] {
    expect parse(line) == parse(sentence)
  }
}

// Verbs that the player can do with nothing in hand, and words that say where.
const body_verbs: List<Text> = ["stand", "stay", "come", "get", "move", "lean", "drop", "wait"]

const positions: List<Text> =
  whither + whereabouts + ["with", "over", "around", "on top of", "up on", "up to", "down by"]

test "no line about where the player stands moves the ladder, or Dr Pell" {
  verb = each(body_verbs + going_verbs)
  for position in positions {
    expect order("{verb} {position} the ladder") is none
    for end in ["up", "down", "here", "north", "in the barn", "to the barn"] {
      expect order("please {verb} {position} the ladder {end}") is none
      expect order("{verb} {position} dr pell {end}") is none
    }
  }
}

test "the ladder isn't something to stay or come, and getting up or down it doesn't move it" {
  end = each("", "up", "here", "in the barn")
  expect parse("{each("stay", "come", "stay up", "come up", "get down")} the ladder {end}") is none
  for link in ["on", "onto", "on to", "up", "up on", "on top of"] {
    expect query("get {link} the ladder {end}") == :climb
  }
}

test "a small word that belongs to the verb still handles the ladder" {
  expect order(each("stand up", "set up") + " the ladder") == :raise_ladder
  expect order("lift up the ladder") == :take_ladder
  expect order(each("take down the ladder", "get the ladder down")) == :drop_ladder
  expect order(each("carry over the ladder", "move the ladder over") + " to the barn")
    == :move_ladder(:place(:barn))
}

test "Dr Pell is moved by asking him to stand by a thing, and never by asking for it" {
  (name, place) = each(place_names())
  for verb in ["ask", "tell", "send", "persuade"] {
    for words in ["pell to stand by", "pell to stay with", "for Dr Pell to go to"] {
      expect order("{verb} {words} {name}") == :persuade(:place(place))
    }

    for words in ["pell for", "pell to go for", "pell for the hat in", "for the telescope in"] {
      expect order("{verb} {words} {name}") is none
    }

    expect order("{verb} pell in {name} for some milk") is none
    expect order("{verb} for Dr Pell's {name.trim_prefix("the ")}") is none
  }

  expect order("pell, go for {name}") is none
}

const lines_that_ask_where: List<Text> = [
  "go", "move the ladder", "put the ladder", "lay a trail", "send pell", "ask pell to stand",
]

test "wherever a line says somewhere else, it asks where or isn't understood" {
  short: List<Text> = ["wait", "scatter corn", "drop ladder", "n", "follow", "look", "undo", "new"]
  line = each(sentences + short + lines_that_ask_where)
  words = line.words().list()
  for at in 0..=words.size {
    for away in ["somewhere else", "elsewhere", "to SOMEWHERE ELSE"] {
      said = parse("{words[..at].join(" ")} {away} {words[at..].join(" ")}.")
      if lines_that_ask_where.has(line) {
        expect said is some(:query(:unfinished(_))) and said == parse(line)
      } else {
        expect said is none
      }
    }
  }
}

test "a number with AM after it is only ever a time of day" {
  hour = each(0..=30)
  for start in ["wait", "wait for", "z"] {
    expect order("{start} {hour}") == :wait(hour)
    for end in ["am", "AM.", "a.m.", "am please", "am minutes", "am turns", "minutes am"] {
      expect parse("{start} {hour} {end}") is none
    }
  }

  for time in ["{hour}", "{hour}:15", "{hour}.15"] {
    expect parse("wait until {time} am") == parse("wait until {time}")
  }
}
