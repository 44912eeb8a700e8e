// The replies to CHANCES, ADVICE and PLAN.
import ./command { Question }
import ./farm { Farm }
import ./hints
import ./morning { Morning }
import ./outlook { Outlook, Retreat, Way }
import ./page { Page }

pub fn tell(edit page: Page, farm: Farm, now: Morning, question: Question, outlook: Outlook) {
  match outlook {
    :won => page.say("Maureen is in charge. There is nothing left to arrange, so please don't.")
    :winnable(way) => give_away(edit page, farm, now, question, way)
    :unclear(retreat) => page.say("""
      The narrator can't see a way yet, but it's early, and there are a lot of hens.
      {how_far_back(retreat)}
      """)
    :lost(retreat) => page.say(
      "This morning is lost. The narrator has been through it twice. {how_far_back(retreat)}"
    )
  }
}

fn how_far_back(retreat: Retreat) -> Text {
  undos = retreat.undos.with_noun("UNDO", "UNDOs")
  "{undos} will take you back to {morning.clock(retreat.turn)}, when it could be won."
}

fn give_away(edit page: Page, farm: Farm, now: Morning, question: Question, way: Way) {
  match question {
    :chances =>
      page.say("This morning can still be won. The narrator has checked, and says no more.")
    :advice => {
      page.say("The narrator doesn't like to interfere, but would do this next.")
      hints.list_commands(edit page, farm, now, way.plan[..1])
    }
    :plan => {
      page.say("Here is a way from where you are. Maureen wakes on {way.perch.title}, in charge.")
      hints.list_commands(edit page, farm, now, way.plan)
    }
  }
}
