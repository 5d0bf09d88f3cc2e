import calls { Seen }
import server/scenarios
import ./arranging
import ./main { play }
import ./roles { Role }
import ./helpers/band { invited }
import ./helpers/rehearsal { Rehearsal }

with scenarios

test "nobody but a section leader rates" {
  play(() => {
    band = Rehearsal(["Intro: Bells"])
    ann = invited("ann", each(Role.waiting, Role.player, Role.arranger))
    bells = band.subject("Bells")
    expect ann.send(Server.ratings.rate(Seen.of(bells), 5)) fails e and e.kind is :forbidden
    expect ann.send(Server.ratings.remark(bells, Edit.of("", "Sweet."))) fails e
      and e.kind is :forbidden
  })
}

test "only a join from one section to the next can be rated" {
  play(() => {
    band = Rehearsal(["Intro: Bells, Rumble", "Verse: Plain", "Jam: Iron"])
    other = Rehearsal(["Intro: One", "Verse: Two"])
    ann = invited("ann", :leader)
    band.rate(ann, ["Bells → Plain: 4", "Plain → Iron: 4"])
    for subject in [
      band.subject("Bells → Rumble"),
      band.subject("Bells → Iron"),
      band.subject("Plain → Bells"),
      Subject { first: band.subject("Bells").first, last: other.subject("Two").last },
    ] {
      expect ann.send(Server.ratings.rate(Seen.of(subject), 4)) fails e
        and e.message.contains("no join")
    }
  })
}

test "a rating from before a rewrite or a removal is refused" {
  play(() => {
    band = Rehearsal(["Intro: Bells", "Verse: Plain", "Jam: Iron"])
    ann = invited("ann", :leader)
    late =
      Server.ratings.rate(Seen.of(band.subject(each("Plain", "Bells → Plain", "Plain → Iron"))), 5)
    band.rewrite("Plain")
    expect ann.send(late) fails e
      and e.message == "Plain has been rewritten. Rate it when you've played the new take."
    band.arranger.send(Server.arranging.remove_version(Seen.of(band.version("Plain"))))
    expect ann.send(late) fails e and e.message == "That version has been removed."
  })
}

test "a remark needs a rating" {
  play(() => {
    (band, ann) = (Rehearsal(["Intro: Bells"]), invited("ann", :leader))
    expect ann.send(Server.ratings.remark(band.subject("Bells"), Edit.of("", "Sweet."))) fails e
      and e.message == "Give it some stars first."
  })
}
