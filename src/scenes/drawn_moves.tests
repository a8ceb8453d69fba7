// Drawn moves, whose replies are compared with the plain model's.
import json { Json }
import server/scenarios { TestClient, kill, start }
import ../main { with_server }
import ../model { Model, Tallies }
import ../samples
import ../weather
import ../works { Work }
import ./steps { numbers_of, offer, seat, sign_up, start_game }

// Ann facilitates, Bo plays for Upton, Cy for Ferry, and Eve isn't in the game.
type Person = ann | bo | cy | eve

table Hamlet | title: Str {
  upton      | "Upton"
  ferry      | "Ferry"
  lowfield   | "Lowfield"
}

type Days = Int where 0 <= it <= 31
type ProjectNumber = Int where 1 <= it <= 3
type EarlyYear = Int where 1 <= it <= 3

type Move =
  | propose(Hamlet, Work, Days?)
  | offer(Hamlet, ProjectNumber, Days)
  | cancel(ProjectNumber)
  | preview(EarlyYear?)
  | flood
  | crash

type Moves = List<(Person, Move)> where it.size <= 40

// Three projects that are short of days, so that the moves have something to act on.
const opening: List<(Person, Move)> = [
  (:bo, :propose(:upton, :raise_bank, 24)),
  (:cy, :propose(:ferry, :set_aside_wetland, 0)),
  (:ann, :propose(:lowfield, :move_granary, 18)),
]

fn Person.speaks_for(self, village: Str) -> Bool {
  self is :ann or (self is :bo and village == "Upton") or (self is :cy and village == "Ferry")
}

// Makes a move in the model, and returns the status that the server should have given it.
fn expected_status(edit plain: Model, person: Person, move: Move) -> Int {
  if person is :eve { return 404 }
  match move {
    :propose(village, _, _) | :offer(village, _, _) if not person.speaks_for(village.title) => 403
    :propose(village, work, days) => if plain.propose(
      village.title,
      work,
      days.map(count => Int(count)),
    ) {
      201
    } else {
      409
    }
    :offer(_, number, _) | :cancel(number) if not plain.jobs.any(job => job.number == number) => 404
    :offer(village, number, days) => if plain.offer(number, village.title, days) {
      200
    } else {
      409
    }
    :cancel(number) => {
      is_theirs = plain.jobs.any(job => job.number == number and person.speaks_for(job.village))
      if is_theirs and plain.cancel(number) { 204 } else { 403 }
    }
    :preview(some(tried)) if person is not :ann and tried >= plain.year => 403
    :preview(_) => 200
    :flood => if person is :ann { 201 } else { 403 }
    :crash => 200
  }
}

fn send(client: TestClient, game: Str, year: Int, move: Move) -> scenarios.Reply {
  projects = "{game}/years/{year}/projects"
  match move {
    :propose(village, work, days) => {
      // Unlike `proposal`, this sends a null for no days.
      body = json.object().put("village", village.title).put("work", work.name).put("days", days)
      client.post(projects, body.finish())
    }
    :offer(village, number, days) =>
      client.post("{projects}/{number}/offers", offer(village.title, days))
    :cancel(number) => client.delete("{projects}/{number}")
    :preview(none) => client.get("{game}/years/{year}/preview")
    :preview(some(tried)) => client.get("{game}/years/{year}/preview?flood={tried}")
    :flood => client.post("{game}/years/{year}/flood", "")
    :crash => {
      kill()
      start([])
      client.get(game)
    }
  }
}

// Seed 7's flood of this year, or else an average one.
fn strengths_of(year: Int?) -> List<Int> {
  chosen = year else return [40, 60, 80, 100, 80, 60, 40]
  weather.flood_of(7, chosen).strength_by_day.map(strength => Int(strength))
}

data ShownVillage { name: Text, sacks: Int, free_days: Int, possible_works: Map<Text, Int> }

data ShownGame is Json {
  year: Int,
  river: model.Valley,
  villages: List<ShownVillage>,
  projects: List<model.Job>,
}

fn expected_game(plain: Model) -> ShownGame {
  villages = plain.valley.places().map(place => ShownVillage {
    name: place.name,
    sacks: plain.sacks.get(place.name) else 0,
    free_days: plain.free_days(place.name),
    possible_works: Map.of_pairs(
      Work.all.filter_map(work => ("{work.name}", try place.days_for(work)))
    ),
  })

  ShownGame { year: plain.year, river: plain.valley, villages, projects: plain.jobs }
}

test "whoever makes whatever moves, the replies agree with the plain model" (moves: Moves)
    with scenarios {
  set_time_limit(3m)
  with_server(() => {
    clients = Person.all.map(person => sign_up(person.name))
    game = start_game(clients[0])
    _ = (seat(clients[0], game, clients[1], "Upton"), seat(clients[0], game, clients[2], "Ferry"))
    var plain = Model { valley: model.valley_of(samples.four_villages()) }
    var reports = List<Text>()
    for (person, move) in opening + moves + [(Person.ann, Move.flood)] {
      reply = send(clients[Int(person)], game, plain.year, move)
      expect reply.status() == expected_status(edit plain, person, move)
      if move is :preview(tried) and reply.status() == 200 {
        expect numbers_of(reply) == plain.preview(strengths_of(tried))
      }

      if (person, move) is (:ann, :flood) {
        expect json.decode<model.Year>(reply.body) == plain.end_year(strengths_of(plain.year))
        reports.push(reply.body)
      }

      expect json.decode<ShownGame>(clients[1].get(game).body) == expected_game(plain)
    }

    for at, report in reports {
      expect clients[2].get("{game}/years/{at + 1}/report").body == report
      reckoning = clients[2].get("{game}/years/{at + 1}/reckoning")
      expect json.decode<Tallies>(reckoning.body) == plain.reckon(at + 1)
    }
  })
}
