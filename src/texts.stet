// Replies that are the same in every farmyard.
import ./cast { Creature }
import ./command { Gap }
import ./page { Page }

pub fn help(edit page: Page) {
  page.say("These take five minutes, or five for each step:")
  page.list([
    ("north, n, go to barn", "walk about"),
    ("take ladder", "also DROP LADDER, and RAISE LADDER to the perch here"),
    ("move ladder to barn", "take it, carry it there and raise it"),
    ("hold ladder", "keep the goat from felling it this turn, also STEADY LADDER"),
    ("scatter corn", "drop a handful here"),
    ("scatter corn in pond", "walk there, dropping one handful as you arrive"),
    ("lay trail to barn", "walk there, dropping a handful in each place you enter"),
    ("ask pell to stand in pond", "he has to be here or next door"),
    ("follow goat", "keep someone in sight"),
    ("wait, z", "also WAIT 20 MINUTES, or WAIT UNTIL 11:10"),
  ])
  page.say("These take no time:")
  page.list([
    ("look, l", "this place, and who's next door"),
    ("map, m", "the places and their perches"),
    ("examine denise, x barn", "someone's habits and plans, or who can get onto a perch"),
    ("inventory, i", "the corn and the ladder"),
    ("notes", "who you saw where, and what you know of their rounds"),
    ("rules", "how hens work"),
    ("hint", "a little help, or SOLUTION for all of it"),
    ("chances, can i win", "whether this morning can still be won"),
    ("advice, what now", "the next thing to type"),
    ("plan", "everything to type, from now to the eclipse"),
    ("undo", "take back your last move, or bring back the morning that AGAIN or NEW dropped"),
    ("again", "start this morning over, or NEW for the next farmyard"),
    ("quit", "leave them to it"),
  ])
  page.say("Type one command a line. Two with a full stop or a comma between won't be understood.")
}

pub fn rules(edit page: Page) {
  page.list([
    (
      "Rounds",
      """
        Everyone moves every five minutes, whether you're looking or not, and comes back to their
        round after any distraction. So a hen who is held up stays late all morning, except
        Philippa, who soon catches up with the rooster. Everyone, you included, goes east or west
        before north or south.
        """,
    ),
    (
      "Corn",
      """
        Most hens will go next door for it, and so will follow a trail at your heels. Dropped at a
        hen's feet, it keeps her there for five minutes. It's eaten as soon as anyone gets to it.
        """,
    ),
    (
      "The goat",
      """
        He goes next door for corn or a raised ladder. He eats the one and fells the other. If he
        comes across Dr Pell standing where you asked, he puts a stop to that too. He can't fell the
        ladder in a turn when you HOLD LADDER, but he stays by it. Dr Pell still takes it down.
        """,
    ),
    (
      "Dr Pell",
      """
        Until he's persuaded otherwise, he paces to and from the Barn. He takes down any ladder that
        he comes to. Any hen can walk up him to his hat.
        """,
    ),
    (
      "Bedtime",
      """
        Each place has one perch, which holds one hen. At 11:30 each hen takes the nearest free perch
        that she can get onto, or the highest if several are as near. With the ladder up to it, she
        can get onto any. The nearer hen gets there first, and a dead heat goes to the senior.
        """,
    ),
    ("Wednesday", "Whoever wakes up highest is in charge, and so on down."),
  ])
}

pub const not_understood =
  "The narrator doesn't follow, and no time passes. HELP lists the commands."

pub const no_climbing = "If you woke up highest you'd be in charge, and you've seen the job."
pub const try_plan = "(PLAN works from where you are.)"

pub fn cannot_see(who: Creature) -> Text { "You can't see {who.title} from here." }

// What AGAIN, NEW and UNDO say.
pub const started_over = "It is Tuesday again. Only you and your notes remember."
pub const left_unfinished = "(You left a morning unfinished. UNDO will bring it back.)"
pub const nothing_to_undo = "Nothing has happened yet. It's the best the farm has ever been run."
pub const order_undone = "The narrator takes that back."
pub const again_undone = "The narrator takes that back, and finds the morning where you dropped it."

pub fn new_undone(seed: Int) -> Text {
  "The narrator takes that back, and returns you to farmyard {seed}."
}

// The prompt that follows the ending.
pub fn what_next(has_won: Bool) -> Text {
  offer = if has_won { "" } else { " CHANCES will say how far to go back." }
  "(AGAIN for the same farmyard, NEW for another, or UNDO, HINT or QUIT.{offer})"
}

pub table question(gap: Gap) -> Str {
  :where_to_go    => "Where to? Try GO NORTH, or GO TO BARN."
  :where_ladder   => "Where to? Try MOVE LADDER TO BARN."
  :where_trail    => "Where to? Try LAY TRAIL TO BARN, or LAY TRAIL NORTH."
  :where_to_stand => "He is a precise man, and wants to know where. Try ASK PELL TO STAND IN POND."
  :whom_to_follow => "Follow whom? Try FOLLOW MAUREEN."
}
