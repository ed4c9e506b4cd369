// Scenes run the real main on a simulated network, disk and clock.
import tasks
import server/scenarios { Call, Reply }
import ./account { joined, signed_in }  // so that stet eval has these
import ./kuusiharju { kuusiharju }      // so that stet eval has it

// Starts the server and runs a scene. Put any settings that the server needs here, as in "LIMIT=5".
pub fn play(scene: fn()) {
  settings: [Str] = [
    "ADMIN_EMAIL=admin@example.com",
    "ADMIN_PASSWORD=a-password",
    "SMTP={scenarios.mail_relay_address("smtp")}",
    "MAIL_FROM=app@example.com",
    "SITE_URL=https://app.example",
  ]

  scenarios.run(main, settings: settings, scene)
}

// Sends the calls at the same moment. The scene is played again with their steps in other orders.
pub fn at_once(calls: [Call]) -> List<Reply> {
  simulate(only: [], () => tasks.map_index(calls.size, i => calls[i].send()))
}

pub data Race { first_won: Bool, refusal: Reply }

// For two saves that rule each other out, so that exactly one has to succeed.
pub fn race(first: Call, second: Call) -> Race {
  replies = at_once([first, second])
  expect replies.count(reply => reply.status() == 200) == 1
  first_won = replies[0].status() == 200
  Race { first_won, refusal: replies[if first_won { 1 } else { 0 }] }
}
