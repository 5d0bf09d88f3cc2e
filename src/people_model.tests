// Plays random comings and goings on the real server and on a plain model that's written from
// NOTES.md, and compares them after every step. Don't have the model call the code that it checks.
import random
import server/scenarios { TestClient }
import ./main { play }
import ./people
import ./roles { Role }
import ./helpers/band {
  as_seen, disable, enable, give_role, is_refused_as, joined, leader, link_works, send_invitation,
  signed_in,
}
import ./helpers/rehearsal { Rehearsal, scores_of }

// ## The model

// Someone has a `sender` until they accept, and a `link` for as long as that should work.
data Account { role: Role, is_disabled: Bool = false, sender: Text? = none, link: Text? = none }

fn Account.is_arranger(self) -> Bool { @role is :arranger and not @is_disabled }

fn Account.is_marked(self) -> Bool { @sender is not none and @link is none and not @is_disabled }

// `links` has every link that was ever mailed.
data Model { accounts: Map<Text, Account>, links: List<Text> = [] }

fn Model.arrangers(self) -> List<Text> {
  @accounts.keys().filter(name => @accounts[name].is_arranger() and @accounts[name].sender is none)
}

fn Model.end_orphaned_invitations(edit self) {
  arrangers = @arrangers()
  @accounts.retain((_, it) => it.sender is not some(sender) or arrangers.has(sender))
}

// ## Steps

type Step = invite | join | use_link | give_role | disable | enable | withdraw

// Invitations come more often, so that there are usually some to lose.
const steps: List<Step> = [:invite, :invite, :invite, :use_link, :give_role, :disable] + Step.all

const names: List<Text> = ["arranger", "ann", "bo", "cy", "di", "ed", "flo"]

fn pick<T: Copy>(edit rng: random.Rng, items: [T]) -> T { copy items[rng.below(items.size)] }

fn use_link(edit model: Model, link: Str) {
  name = model.accounts.keys().first_where(it => model.accounts[it].link == link)
  expect link_works(link) == (name is not none)
  if name is some(found) {
    model.accounts[found] = Account { role: model.accounts[found].role }
  }
}

fn take_step(edit model: Model, edit rng: random.Rng) {
  by = pick(edit rng, model.arrangers())
  name = pick(edit rng, names.filter(it => it != by))
  role = pick(edit rng, [Role.waiting, :player, :leader, :arranger, :arranger, :arranger])
  (arranger, account) = (signed_in(by), copy model.accounts.get(name))
  match pick(edit rng, steps) {
    :invite => {
      if account is some(it) and it.sender is none { return }
      offered = if rng.below(2) == 0 { account?.role else role } else { role }
      if account is some(it) and it.role != offered {
        expect is_refused_as(arranger, name, offered)
        return
      }

      if account?.is_disabled == true { return }
      link = send_invitation(arranger, name, offered)
      model.accounts[name] = Account { role: offered, sender: by, link }
      model.links.push(link)
    }
    :join => if account is none {
      _ = joined(name)
      model.accounts[name] = Account { role: :waiting }
    }
    :use_link => if not model.links.is_empty() { use_link(edit model, pick(edit rng, model.links)) }
    :give_role => if account is some(it) {
      give_role(arranger, name, role)
      model.accounts[name] = Account { ..it, role }
    }
    :disable => if account is some(it) {
      disable(arranger, name)
      model.accounts[name] = Account { ..it, is_disabled: true, link: none }
    }
    :enable => if account is some(it) {
      enable(arranger, name)
      model.accounts[name] = Account { ..it, is_disabled: false }
    }
    :withdraw => if account?.sender is not none {
      arranger.send(Server.people.withdraw(as_seen(arranger, name)))
      _ = model.accounts.swap_remove(name)
    }
  }

  model.end_orphaned_invitations()
}

// ## Comparing

fn expect_same(arranger: TestClient, model: Model) {
  listed = arranger.send(Server.people.list()).map(
    it => "{it.email} {it.role.name} {it.is_disabled} {it.is_invited} {it.needs_inviting_again}"
  )
  expected = model.accounts.map(
    (
      name,
      it,
    ) => "{name}@example.com {it.role.name} {it.is_disabled} {it.sender is not none} {it.is_marked()}"
  )
  expect listed.sorted() == expected.sorted()
}

test "the band agrees with a plain model as people come and go, and its music stays" (seed: u32)
    with scenarios {
  set_time_limit(2m)
  play(() => {
    var band = Rehearsal(["Intro: Bells", "Verse: Plain"])
    band.rate(leader("ann"), ["Bells: 4", "Bells → Plain: 3"])
    give_role(band.arranger, "ann", :arranger)
    music = (band.plan(), scores_of(band))

    var rng = random.new(seed), model = Model { accounts: Map() }
    for name in ["arranger", "ann"] { model.accounts[name] = Account { role: :arranger } }
    for _ in 0..60 {
      take_step(edit model, edit rng)
      band.arranger = signed_in(copy model.arrangers()[0])
      expect_same(band.arranger, model)
    }

    for link in copy model.links { use_link(edit model, link) }
    expect (band.plan(), scores_of(band)) == music
  })
}
