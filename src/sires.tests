// Takes random walks through corrections of a bull's birth, and everything else that writes his
// years. A plain model keeps what each herd last said, which no correction touches.
import random { Rng }
import server/scenarios { TestClient, kill, start }
import ./account { signed_in }
import ./helpers { amend, outside_bull, rancher, sell, set_years, years_of }
import ./keeping
import ./main { play }

with scenarios

test "whatever the corrections, a herd's years are its own, or the year of birth if that's later" (
  seed: u32,
) {
  set_time_limit(2m)
  play(() => walk(seed, steps: 60))
}

// Ann is his keeper, and both she and Bo list him.
fn walk(seed: u32, steps: Int) {
  (ranchers, secretary) = ([rancher("ann"), rancher("bo")], signed_in("admin"))
  tom = outside_bull(ranchers[0], "Old Tom", 2012)
  var rng = random.new(seed), born = Year(2012), is_on_ranch = false
  var said = [
    Years { first_year: 2014, last_year: 2017 },
    Years { first_year: 2020, last_year: none },
  ]
  for herd, member in ranchers { member.send(Server.sires.add(tom, said[herd])) }

  for step in 1..=steps {
    herd = rng.below(2)
    (member, was) = (ranchers[herd], shown(said[herd], born))
    match rng.below(8) {
      0..=3 => {
        born = year_from(2010, edit rng)
        amend(secretary, tom, it => { (it.born, it.number) = (born, "Tom-{step}") })
      }
      4 | 5 => {
        new = edited(was, born, edit rng)
        set_years(member, tom, new)
        if new.first_year != was.first_year { said[herd].first_year = new.first_year }
        if new.last_year != was.last_year { said[herd].last_year = new.last_year }
      }
      6 => {
        member.send(Server.sires.remove(tom, Seen.of(was)))
        member.send(Server.sires.add(tom, was))
        said[herd] = was
      }
      else => {
        come_or_go(ranchers[0], tom, is_on_ranch)
        said[0].last_year = if is_on_ranch { said[0].last_year else 2027 } else { none }
        is_on_ranch = not is_on_ranch
      }
    }

    if step % 20 == 0 {
      kill()
      start([])
    }

    expect ranchers.map(it => years_of(it, tom)) == said.map(it => shown(it, born))
  }
}

fn shown(said: Years, born: Year) -> Years {
  Years {
    first_year: max(said.first_year, born),
    last_year: said.last_year.map(it => max(it, born)),
  }
}

// Each year is left alone half the time, if it can be.
fn edited(was: Years, born: Year, edit rng: Rng) -> Years {
  first_year = if rng.below(2) == 0 { was.first_year } else { year_from(born, edit rng) }
  if rng.below(2) == 0 and first_year <= (was.last_year else first_year) {
    return Years { ..was, first_year }
  }

  Years {
    first_year,
    last_year: if rng.below(4) == 0 { none } else { year_from(first_year, edit rng) },
  }
}

// A scene is in 2027.
fn year_from(earliest: Year, edit rng: Rng) -> Year { Year(earliest + rng.below(2028 - earliest)) }

fn come_or_go(keeper: TestClient, id: Str, is_on_ranch: Bool) {
  if is_on_ranch { sell(keeper, id) } else { keeper.send(Server.keeping.take_in(id)) }
}
