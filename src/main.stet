// hens [SEED]
//
// Plays A Brief Night for Hens, reading a line and printing whole lines until the input ends.
import cli
import io
import ./game { Game }
import ./page { Page }

// A text adventure: use an eclipse to get the lowest hen onto the highest perch.
data Options {
  seed: Int?,  // which farmyard to play; without it, one is picked at random
}

Options is cli.Cli { seed as "SEED" }

// Short enough to remember, or to pass to a friend.
fn random_seed() -> Int { 1 + Random.below(99_999) }

fn print(page: Page) {
  for line in page.lines { Console.print(line) }
}

fn play(seed: Int) {
  var opening = Page.new(), input = io.stdin()
  var game = Game.start(seed, edit opening)
  print(opening)
  while input.read_line() is some(line) {
    var page = Page.new()
    if game.answer(line.utf8_lossy(), edit page) == :quit { break }
    print(page)
  }

  Console.print("You shut the gate behind you. The goat opens it.")
}

fn main() -> u8 {
  options = cli.read<Options>("hens") catch e { return cli.report(e) }
  play(options.seed else random_seed()) catch e { return io.report(1, "hens: {e}") }
  0
}
