// Sends each person to the screen that they came for.
import router
import ../../src/account { Me }
import ./layout { Shell }

view HomeScreen() at "/" in Shell {
  live me = await Server.account.me()

  task move_on { router.replace(first_screen(@me)) }
}

fn first_screen(me: Me) -> Href {
  if me.workplace is some(party) { return "/partners/{party.id}" }
  if me.is_staff { "/ratings" } else { "/purchases" }
}
