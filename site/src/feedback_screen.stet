// Every rating of a tune in one table, for the arranger to read after a rehearsal.
import fields
import extra/data_table { DataTable, Query }
import ../../src/account
import ../../src/standings { Standings, Tally }
import ./layout { Shell }
import ./lookups { join_tally, join_title, joins_into }
import ./parts { GivenStars }
import ./tune_header { TuneHeader }

type Kind = version | join

// A join is listed under the section that it leaves, as it is at rehearsal.
data Feedback {
  id: Text,
  section: Text,
  played: Text,
  kind: Kind,
  leader: Text,
  stars: Int,
  remark: Text,
}

Feedback is fields.Fields

view FeedbackScreen(id: Text) at "/tunes/{id}/feedback" in Shell {
  live me = await Server.account.me()
  live tune = await Server.standings.of_tune(id)
  live columns = [
    data_table.column("played", "Played", cell_class: "wrap"),
    data_table.column("section", "Section", filter: true),
    data_table.column("kind", "Kind", filter: true, hidden: true),
    data_table.column("leader", "Leader", filter: true),
    data_table.column("stars", "Stars"),
    data_table.column("remark", "Remark", cell_class: "wrap"),
  ]
  live table = data_table.table(all_feedback(@tune), row => row.id, @columns)

  <TuneHeader id={id} name={@tune.name} me={@me} current={:feedback}/>
  if not @me.may_arrange {
    <p class="alert">"Only the arranger reads everyone's ratings."</p>
  }
  <DataTable table={@table} label="Ratings" empty="No ratings yet.">
    view cell(row, field) {
      if field == "stars" {
        <GivenStars stars={row.stars}/>
      } else {
        {@table.cell_text(row, field)}
      }
    }
  </DataTable>
}

// In playing order, but with the remarks first, since those are what the arranger came to read.
fn all_feedback(tune: Standings) -> List<Feedback> {
  var rows = List<Feedback>()
  for at, section in tune.sections {
    for rated in section.versions {
      rows.append(feedback(rated.tally, section.name, rated.version.name, :version))
    }

    for join in joins_into(tune, at + 1) {
      rows.append(feedback(join_tally(tune, join), section.name, join_title(tune, join), :join))
    }
  }

  rows.sorted_by(row => row.remark.is_blank())
}

fn feedback(tally: Tally, section: Str, played: Str, kind: Kind) -> List<Feedback> {
  tally.opinions.map(opinion => Feedback {
    id: "{tally.subject.first.id} {tally.subject.last.id} {opinion.leader_id}",
    section,
    played,
    kind,
    leader: opinion.leader,
    stars: opinion.stars,
    remark: opinion.remark,
  })
}
