// Plays random rehearsals on the real server and on a plain model that's written from NOTES.md, and
// compares them after every step. The proofs begin at the saved rows, so this is what checks that
// each change saves the right ones. Don't have the model call the code that it checks.
import calls { Edit, Seen }
import random
import server/scenarios { TestClient }
import ../share/scores { Stars }
import ./arranging
import ./main { play }
import ./outlines { Name }
import ./ratings
import ./rehearsal { Rehearsal, leader }
import ./standings { scores_of }
import ./tunes

// ## The model
// No name is used twice, so names stand in for ids.

data Part { name: Name, versions: List<Name> }

// `title` is a version, as in "v1", or a join, as in "v1 → v2".
data Given { title: Text, leader: Size, stars: Stars, remark: Text = "" }

data Model { parts: List<Part>, given: List<Given> = [] }

fn Model.plan(self) -> List<Text> { @parts.map(it => "{it.name}: {it.versions.join(", ")}") }

// Everything that can be rated now, in the order that `scores_of` lists them.
fn Model.titles(self) -> List<Text> {
  var titles = List<Text>()
  for at, part in @parts {
    for version in part.versions {
      if at > 0 {
        titles.append(@parts[at - 1].versions.map(from => "{from} → {version}"))
      }

      titles.push(version)
    }
  }

  titles
}

fn Model.score(self, title: Str) -> Int? {
  stars = @given.filter(it => it.title == title).map(it => Int(it.stars))
  if stars.is_empty() { return none }
  (F64(10 * stars.sum()) / F64(stars.size) + 0.5).floor().to_int()
}

fn Model.scores(self) -> List<Text> {
  @titles().filter_map(title => {
    score = try @score(title)
    "{title}: {score / 10}.{score % 10} from {@given.count(it => it.title == title)}"
  })
}

// Tries every sequence. They're made in the order in which they win a tie.
fn Model.best(self) -> (List<Name>, Int)? {
  var ways: List<(List<Name>, Int)> = [([], 0)]
  for part in @parts {
    ways = part.versions.flat_map(version => ways.filter_map(((names, total)) => {
      join = if names.last() is some(from) { try @score("{from} → {version}") } else { 0 }
      (names + [copy version], total + join + (@score(version) else 0))
    }))
  }

  if @parts.is_empty() { none } else { copy ways.min_by(way => -way.1) }
}

fn Model.clear(edit self, version: Str) {
  @given.retain(it => not it.title.split_text(" → ").any(name => name == version))
}

// ## Steps

type Step =
  | rate
  | withdraw
  | remark
  | rewrite
  | add_version
  | remove_version
  | add_section
  | move_section
  | remove_section

// Mostly ratings, so that there's often a way through to lose.
fn random_step(edit rng: random.Rng) -> Step {
  if rng.below(3) > 0 { :rate } else { Step.all[rng.below(Step.all.size)] }
}

fn pick<T: Copy>(edit rng: random.Rng, items: [T]) -> T? {
  if items.is_empty() { none } else { copy items[rng.below(items.size)] }
}

fn judge(
  step: Step,
  band: Rehearsal,
  leaders: [TestClient],
  edit model: Model,
  edit rng: random.Rng,
) {
  titles = model.titles()
  rated = model.given.filter(it => titles.has(it.title))
  (title, who) = if step is :rate {
    (pick(edit rng, titles) else return, Size(rng.below(leaders.size)))
  } else {
    Given { title: rated_title, leader: rater, .. } = pick(edit rng, rated) else return
    (rated_title, rater)
  }

  subject = band.subject(title)
  at = model.given.find_where(it => it.title == title and it.leader == who)
  match (step, at) {
    (:withdraw, some(found)) => {
      leaders[who].send(Server.ratings.rate(Seen.of(subject), none))
      _ = model.given.remove(found)
    }
    (:remark, some(found)) => {
      remark: Text = "Bar {rng.below(100)} drags."
      _ = leaders[who].send(
        Server.ratings.remark(subject, Edit.of(model.given[found].remark, remark))
      )
      model.given[found].remark = remark
    }
    else => {
      stars = Stars(1 + rng.below(5))
      leaders[who].send(Server.ratings.rate(Seen.of(subject), stars))
      if at is some(found) {
        model.given[found].stars = stars
      } else {
        model.given.push(Given { title, leader: who, stars })
      }
    }
  }
}

fn arrange(step: Step, band: Rehearsal, name: Name, edit model: Model, edit rng: random.Rng) {
  (arranger, tune) = (band.arranger, band.tune_id)
  if step is :add_section or model.parts.is_empty() {
    if model.parts.size == 4 { return }
    id = arranger.send(Server.arranging.add_section(tune, "s{name}"))
    _ = arranger.send(Server.arranging.add_version(tune, id, name, ""))
    return model.parts.push(Part { name: "s{name}", versions: [name] })
  }

  at = rng.below(model.parts.size)
  part = copy model.parts[at]
  match step {
    :add_version => if part.versions.size < 3 {
      _ = arranger.send(Server.arranging.add_version(tune, band.section(part.name).id, name, ""))
      model.parts[at].versions.push(name)
    }
    :move_section => {
      _ = model.parts.remove(at)
      to = rng.below(model.parts.size + 1)
      band.move(part.name, model.parts.get(to)?.name)
      model.parts.insert(to, part)
    }
    :remove_section => {
      arranger.send(Server.arranging.remove_section(tune, Seen.of(band.section(part.name))))
      for version in part.versions { model.clear(version) }
      _ = model.parts.remove(at)
    }
    :remove_version => {
      version = pick(edit rng, part.versions) else return
      arranger.send(Server.arranging.remove_version(Seen.of(band.version(version))))
      model.clear(version)
      model.parts[at].versions.retain(other => other != version)
    }
    else => {
      version = pick(edit rng, part.versions) else return
      band.rewrite(version)
      model.clear(version)
    }
  }
}

// ## Comparing

fn expect_same(band: Rehearsal, model: Model) {
  expect band.plan() == model.plan()
  expect scores_of(band) == model.scores()

  (listed, best) = (copy band.arranger.send(Server.tunes.list())[0], model.best())
  expect listed.best_total == best?.1 and listed.best_way == (best?.0 else [])

  titles = model.titles()
  joins = titles.filter(title => title.contains("→"))
  expect listed.join_count == joins.size
  expect listed.rated_join_count == joins.count(join => model.score(join) is not none)

  versions =
    band.arranger.send(Server.standings.of_tune(band.tune_id)).sections.flat_map(it => it.versions)
  opinions = versions.flat_map(it => it.joins + [it.tally]).flat_map(tally => tally.opinions)
  expect opinions.map(it => it.remark).sorted()
    == model.given.filter(it => titles.has(it.title)).map(it => it.remark).sorted()
}

test "the server agrees with a plain model through a random rehearsal" (seed: u32) with scenarios {
  set_time_limit(2m)
  play(() => {
    var rng = random.new(seed)
    var model = Model {
      parts: [
        Part { name: "Intro", versions: ["Bells", "Rumble"] },
        Part { name: "Verse", versions: ["Runs", "Plain"] },
        Part { name: "Jam", versions: ["Iron"] },
      ],
    }

    (band, leaders) =
      (Rehearsal(model.plan().map(line => line[..])), [leader("ann"), leader("bo"), leader("cy")])
    for turn in 0..50 {
      step = random_step(edit rng)
      if step is :rate | :withdraw | :remark {
        judge(step, band, leaders, edit model, edit rng)
      } else {
        arrange(step, band, "v{turn}", edit model, edit rng)
      }

      expect_same(band, model)
    }
  })
}
