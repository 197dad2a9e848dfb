// Two players meet on a network that gets worse and then recovers. Each line is one second, as Ann
// sees it.
import lockstep { Settings }
import ./world { Conditions, World }

const ann = 0
const bob = 1

const good = Conditions { latency: 20ms, jitter: 4ms }
const bad = Conditions { latency: 110ms, jitter: 20ms, loss: 0.05 }

fn play(edit game: World, title: Str, seconds: Size) {
  Console.print("\n{title}")
  for _ in 0..seconds { play_a_second(edit game) }
}

fn play_a_second(edit game: World) {
  second = game.time.seconds() + 1
  redone_before = game.machines[ann].player.ticks_redone
  proposal_before = game.machines[ann].player.session.proposal
  var waited = 0s
  while game.time < 1s * second {
    turn = game.step()
    if turn.peer == ann and turn.advice.action is :run(run) { waited += run.wait }
  }

  player = game.machines[ann].player
  session = player.session
  var row = columns([
    "{session.tick}",
    "{session.tick - game.machines[bob].player.session.tick}",
    "{waited.ms()} ms",
    if session.round_trip(bob) is some(trip) { "{trip.ms()} ms" } else { "?" },
    "{player.ticks_redone - redone_before}",
    "{session.delay}",
  ])

  if session.proposal != proposal_before {
    row += "  proposed: {session.proposal.delay} from tick {session.proposal.from_tick}"
  }

  Console.print(row)
}

fn columns(cells: [Text]) -> Text { cells.map(cell => cell.pad_start(11)).join("") }

fn main() {
  var game = World.new(2, Settings {}, good)
  game.machines[bob].due_at = 150ms
  Console.print(columns(["tick", "ahead by", "waited", "round trip", "redone", "delay"]))
  play(edit game, "Bob starts 150 ms late.", 4)

  game.conditions = bad
  play(edit game, "The network gets slow, and loses packets.", 7)

  game.conditions = Conditions { ..bad, restlessness: 0.9 }
  play(edit game, "A fight breaks out, and most guesses are wrong.", 7)

  game.conditions = good
  play(edit game, "The network recovers.", 8)

  Console.print(
    if game.is_in_agreement() { "\nBoth saw the same game." } else { "\nThey disagree!" }
  )
}
