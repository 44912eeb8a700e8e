// If one of these changes, so must `habits` or `bedtime`, which the game is proved to follow.
test "RULES gives the rules that are played" {
  var page = Page.new()
  rules(edit page)
  expect page.lines.join(" ")
    .words()
    .list()
    .join(" ")
    .contains(
      each(
        "Everyone moves every five minutes, whether you're looking or not",
        "a hen who is held up stays late all morning",
        "goes east or west before north or south",
        "Most hens will go next door for it",
        "He goes next door for corn or a raised ladder.",
        "He takes down any ladder that he comes to. Any hen can walk up him to his hat.",
        "the nearest free perch that she can get onto, or the highest if several are as near",
        "The nearer hen gets there first, and a dead heat goes to the senior.",
        "Whoever wakes up highest is in charge",
      )
    )
}
