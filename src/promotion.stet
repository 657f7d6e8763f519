// Writes the scenario of a promotion: a crowd that searches a few routes for the same month.
import random
import time
import ./schedules { Millis, ServerId }

pub data Promotion { visitors: Size, servers: ServerId, seed: Int, has_faults: Bool }

const length: Millis = 20_000
const first_date = time.Date { year: 2027, month: 3, day: 1 }

// Repeats make a choice more popular.
const routes: [Str] = ["LHR-JFK", "LHR-JFK", "LHR-JFK", "LHR-SFO", "LHR-SFO", "MAN-DXB"]
const filters: [Str] = ["economy", "economy", "economy", "economy,nonstop", "business"]
const freshness: [Str] = ["5s", "5s", "5s", "1s"]

fn pick(edit rng: random.Rng, choices: [Str]) -> Str { choices[rng.below(choices.size)] }

fn date(offset: Int) -> time.Date { time.Date.from_day_number(first_date.day_number() + offset) }

fn search_line(edit rng: random.Rng, number: Int, servers: ServerId) -> Text {
  arrives = rng.below(length)
  offset = rng.below(25)
  var line = "search v{number} server={1 + rng.below(servers)} at={arrives}ms"
  line += " route={pick(edit rng, routes)} dates={date(offset)}..{date(offset + rng.below(7))}"
  line += " filters={pick(edit rng, filters)} fresh={pick(edit rng, freshness)}"
  match rng.below(10) {
    0 => line += " leave={arrives + 1 + rng.below(2000)}ms"
    1 => line += " wait=3s"
    else => {}
  }

  line + "\n"
}

pub fn Promotion.write<E>(self, add: fn(Str) fails E) {
  add("servers {@servers}\nseed {@seed}\ncall 1.5s..2.5s\n")
  if @has_faults {
    add("fault loss=2% duplicate=2%\n")
    add("crash server=1 at=5s back=6s\n")
    add("quit server={@servers} at=10s back=11s\n")
    add("fault hosts=1,airline from=14s until=17s loss=100%\n")
  }

  var rng = random.new(@seed)
  for number in 0..@visitors { add(search_line(edit rng, number + 1, @servers)) }
}
