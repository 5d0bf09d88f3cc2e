// Plays random rehearsals on the real server and on a plain model that's written from NOTES.md, and
// compares them after every step. The proofs begin at the saved rows, so this is what checks that
// each change saves the right ones. Don't have the model call the code that it checks.
import calls { Edit, Seen }
import random
import server/scenarios { TestClient }
import ../share/scores { Stars }
import ./arranging
import ./fitting { Misfit }
import ./main { play }
import ./outlines { Name }
import ./ratings
import ./standings
import ./tunes
import ./helpers/band { leader }
import ./helpers/rehearsal { Rehearsal, scores_of, typed }

// ## The model
// No name is used twice, so names stand in for ids.

data Part { name: Name, versions: List<Name> }

// `title` is a version, as in "v1", or a join, as in "v1 → v2".
data Given { title: Text, leader: Size, stars: Stars, remark: Text = "" }

// `lengths` has the timed versions. Those and the limit are in seconds.
data Model {
  parts: List<Part>,
  given: List<Given> = [],
  lengths: Map<Name, Int> = Map(),
  limit: Int? = none,
}

fn Model.plan(self) -> List<Text> { @parts.map(it => "{it.name}: {it.versions.join(", ")}") }

// Everything that can be rated now, in the order that `scores_of` lists them.
fn Model.titles(self) -> List<Text> {
  var titles = List<Text>()
  for at, part in @parts {
    for version in part.versions {
      if at > 0 {
        titles.append(@parts[at - 1].versions.map(from => "{from} → {version}"))
      }

      titles.push(version)
    }
  }

  titles
}

fn Model.score(self, title: Str) -> Int? {
  stars = @given.filter(it => it.title == title).map(it => Int(it.stars))
  if stars.is_empty() { return none }
  (F64(10 * stars.sum()) / F64(stars.size) + 0.5).floor().to_int()
}

fn Model.scores(self) -> List<Text> {
  @titles().filter_map(title => {
    score = try @score(title)
    "{title}: {score / 10}.{score % 10} from {@given.count(it => it.title == title)}"
  })
}

fn Model.length(self, names: [Name]) -> Int? {
  var seconds = 0
  for name in names { seconds += try @lengths.get(name) }
  seconds
}

fn Model.fits(self, names: [Name]) -> Bool {
  limit = @limit else return true
  @length(names) is some(seconds) and seconds <= limit
}

fn Model.best(self) -> (List<Name>, Int)? {
  copy @ways().filter(way => @fits(way.0)).min_by(way => -way.1)
}

// Its names, its total and how far over it runs.
fn Model.overrun(self) -> (List<Name>, Int, Int)? {
  timed = @ways().filter(way => @length(way.0) is not none)
  (names, total) = try timed.min_by(way => -way.1)
  over = (try @length(names)) - (try @limit)
  if over > 0 and total > (@best()?.1 else -1) { (copy names, total, over) } else { none }
}

fn Model.is_kept_out_by_time(self, version: Name) -> Bool {
  taking = @ways().filter(way => way.0.has(version))
  not taking.is_empty() and not taking.any(way => @fits(way.0))
}

fn Model.misfit(self) -> Misfit? {
  limit = try @limit
  if @parts.any(part => part.versions.is_empty()) { return none }
  var untimed = List<Size>(), shortest = 0
  for at, part in @parts {
    timed = part.versions.filter_map(version => @length([copy version]))
    if timed.min() is some(seconds) { shortest += seconds } else { untimed.push(at) }
  }

  if not untimed.is_empty() { return :untimed(untimed) }
  if shortest > limit { :too_long(shortest, shortest - limit) } else { none }
}

// Every sequence of rated joins, with its total. They're made in the order in which they win a tie.
fn Model.ways(self) -> List<(List<Name>, Int)> {
  var ways: List<(List<Name>, Int)> = [([], 0)]
  for part in @parts {
    ways = part.versions.flat_map(version => ways.filter_map(((names, total)) => {
      join = if names.last() is some(from) { try @score("{from} → {version}") } else { 0 }
      (names + [copy version], total + join + (@score(version) else 0))
    }))
  }

  if @parts.is_empty() { [] } else { ways }
}

fn Model.clear(edit self, version: Str) {
  @given.retain(it => not it.title.split_text(" → ").any(name => name == version))
}

// ## Steps

type Step =
  | rate
  | withdraw
  | remark
  | rate_run_through
  | rewrite
  | add_version
  | remove_version
  | add_section
  | move_section
  | remove_section
  | time
  | set_limit

// Mostly ratings, so that there's often a way through to lose.
fn random_step(edit rng: random.Rng) -> Step {
  if rng.below(3) > 0 { :rate } else { Step.all[rng.below(Step.all.size)] }
}

// Gives a version a length of a few seconds or leaves it untimed, and returns what to type.
fn Model.retime(edit self, version: Name, edit rng: random.Rng) -> Text {
  _ = @lengths.swap_remove(version)
  if rng.below(6) == 0 { return "" }
  seconds = 1 + rng.below(5)
  @lengths[version] = seconds
  "0:0{seconds}"
}

fn Model.relimit(edit self, edit rng: random.Rng) -> Text {
  @limit = none
  if rng.below(4) == 0 { return "" }
  seconds = 6 + rng.below(7)
  @limit = seconds
  "0:{seconds.zero_pad(2)}"
}

fn pick<T: Copy>(edit rng: random.Rng, items: [T]) -> T? {
  if items.is_empty() { none } else { copy items[rng.below(items.size)] }
}

fn judge(
  step: Step,
  band: Rehearsal,
  leaders: [TestClient],
  edit model: Model,
  edit rng: random.Rng,
) {
  titles = model.titles()
  rated = model.given.filter(it => titles.has(it.title))
  (title, who) = if step is :rate {
    (pick(edit rng, titles) else return, Size(rng.below(leaders.size)))
  } else {
    Given { title: rated_title, leader: rater, .. } = pick(edit rng, rated) else return
    (rated_title, rater)
  }

  subject = band.subject(title)
  at = model.given.find_where(it => it.title == title and it.leader == who)
  match (step, at) {
    (:withdraw, some(found)) => {
      leaders[who].send(Server.ratings.rate(Seen.of(subject), none))
      _ = model.given.remove(found)
    }
    (:remark, some(found)) => {
      remark: Text = "Bar {rng.below(100)} drags."
      _ = leaders[who].send(
        Server.ratings.remark(subject, Edit.of(model.given[found].remark, remark))
      )
      model.given[found].remark = remark
    }
    else => {
      stars = Stars(1 + rng.below(5))
      leaders[who].send(Server.ratings.rate(Seen.of(subject), stars))
      if at is some(found) {
        model.given[found].stars = stars
      } else {
        model.given.push(Given { title, leader: who, stars })
      }
    }
  }
}

// The band plays any sequence, since a form's way needn't still be the best when it's saved.
fn run_through(band: Rehearsal, leaders: [TestClient], edit model: Model, edit rng: random.Rng) {
  var titles = List<Text>()
  for part in model.parts {
    version = pick(edit rng, part.versions) else return
    if titles.last() is some(from) { titles.push("{from} → {version}") }
    titles.push(version)
  }

  (who, stars) = (Size(rng.below(leaders.size)), Stars(1 + rng.below(5)))
  unrated =
    titles.filter(title => not model.given.any(it => it.title == title and it.leader == who))
  saving = Server.ratings.rate_run_through(band.run_through(titles), stars)
  expect leaders[who].send(saving) == unrated.size
  model.given.append(unrated.map(title => Given { title, leader: who, stars }))
}

fn arrange(step: Step, band: Rehearsal, name: Name, edit model: Model, edit rng: random.Rng) {
  (arranger, tune) = (band.arranger, band.tune_id)
  if step is :add_section or model.parts.is_empty() {
    if model.parts.size == 4 { return }
    id = arranger.send(Server.arranging.add_section(tune, "s{name}"))
    length = typed(model.retime(name, edit rng))
    _ = arranger.send(Server.arranging.add_version(tune, id, name, "", length))
    return model.parts.push(Part { name: "s{name}", versions: [name] })
  }

  at = rng.below(model.parts.size)
  part = copy model.parts[at]
  match step {
    :add_version => if part.versions.size < 3 {
      (id, length) = (band.section(part.name).id, typed(model.retime(name, edit rng)))
      _ = arranger.send(Server.arranging.add_version(tune, id, name, "", length))
      model.parts[at].versions.push(name)
    }
    :time => {
      version = pick(edit rng, part.versions) else return
      band.time(["{version}: {model.retime(version, edit rng)}"])
    }
    :set_limit => band.set_limit(model.relimit(edit rng))
    :move_section => {
      _ = model.parts.remove(at)
      to = rng.below(model.parts.size + 1)
      band.move(part.name, model.parts.get(to)?.name)
      model.parts.insert(to, part)
    }
    :remove_section => {
      arranger.send(Server.arranging.remove_section(tune, Seen.of(band.section(part.name))))
      for version in part.versions { model.clear(version) }
      _ = model.parts.remove(at)
    }
    :remove_version => {
      version = pick(edit rng, part.versions) else return
      arranger.send(Server.arranging.remove_version(Seen.of(band.version(version))))
      model.clear(version)
      model.parts[at].versions.retain(other => other != version)
    }
    else => {
      version = pick(edit rng, part.versions) else return
      band.rewrite(version, model.retime(version, edit rng))
      model.clear(version)
    }
  }
}

// ## Comparing

fn expect_same(band: Rehearsal, model: Model) {
  expect band.plan() == model.plan()
  expect scores_of(band) == model.scores()

  (listed, best) = (copy band.arranger.send(Server.tunes.list())[0], model.best())
  expect listed.best_total == best?.1 and listed.best_way == (best?.0 else [])
  expect listed.best_length == if best is some(way) { model.length(way.0) } else { none }
  expect listed.limit?.seconds == model.limit

  titles = model.titles()
  joins = titles.filter(title => title.contains("→"))
  expect listed.join_count == joins.size
  expect listed.rated_join_count == joins.count(join => model.score(join) is not none)

  tune = band.arranger.send(Server.standings.of_tune(band.tune_id))
  expect tune.best?.total == listed.best_total and tune.best_length == listed.best_length
  expect tune.misfit == model.misfit()
  expect model.overrun() == tune.overrun.map(it => {
    names = List.filled_by(it.way.picks.size, at => copy model.parts[at].versions[it.way.picks[at]])
    (names, it.way.total, it.over)
  })

  versions = tune.sections.flat_map(it => it.versions)
  for rated in versions {
    expect rated.version.length?.seconds == model.lengths.get(rated.version.name)
    expect rated.is_kept_out_by_time == model.is_kept_out_by_time(rated.version.name)
  }

  opinions = versions.flat_map(it => it.joins + [it.tally]).flat_map(tally => tally.opinions)
  expect opinions.map(it => it.remark).sorted()
    == model.given.filter(it => titles.has(it.title)).map(it => it.remark).sorted()
}

test "the server agrees with a plain model through a random rehearsal" (seed: u32) with scenarios {
  set_time_limit(2m)
  play(() => {
    var rng = random.new(seed)
    var model = Model {
      parts: [
        Part { name: "Intro", versions: ["Bells", "Rumble"] },
        Part { name: "Verse", versions: ["Runs", "Plain"] },
        Part { name: "Jam", versions: ["Iron"] },
      ],
    }

    (band, leaders) =
      (Rehearsal(model.plan().map(line => line[..])), [leader("ann"), leader("bo"), leader("cy")])
    for version in model.parts.flat_map(part => part.versions) {
      band.time(["{version}: {model.retime(version, edit rng)}"])
    }

    band.set_limit(model.relimit(edit rng))
    for turn in 0..50 {
      step = random_step(edit rng)
      if step is :rate | :withdraw | :remark {
        judge(step, band, leaders, edit model, edit rng)
      } else if step is :rate_run_through {
        run_through(band, leaders, edit model, edit rng)
      } else {
        arrange(step, band, "v{turn}", edit model, edit rng)
      }

      expect_same(band, model)
    }
  })
}
