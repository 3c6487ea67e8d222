// Chooses each row's team.
import unicode
import ./links { Links }
import ./plain_text
import ./sheet { Row }

const no_team = "No team"
const mixed_teams = "Across teams"

// Returns a team for each row: its own, or else its nearest ancestor's, or else one that goes by
// its children's. In `order`, each row comes before its parent.
pub fn choose_teams(rows: [Row], links: Links, order: [Size]) -> List<Text> {
  spellings = Spellings(rows)
  var given = rows.map(row => if row.team.is_empty() { none } else { some(spellings.of(row.team)) })
  for at in reverse order {
    if given[at] is none and links.parents[at] is some(parent) { given[at] = given[parent] }
  }

  var teams = List.filled(rows.size, Text())
  for at in order {
    teams[at] = given[at].take()
      else spellings.of(team_from_below(links.children[at].map(child => teams[child])))
  }

  teams
}

fn team_from_below(childrens_teams: [Text]) -> Text {
  first = childrens_teams.first() else return no_team
  if childrens_teams.all(team => team == first) { first } else { mixed_teams }
}

// How the file first spelled each team, by a key that ignores case and invisible characters.
data Spellings { by_key: Map<Text, Text> }

fn Spellings.new(rows: [Row]) -> Spellings {
  var by_key = Map<Text, Text>()
  for row in reverse rows { by_key[team_key(row.team)] = row.team }
  Spellings { by_key }
}

fn Spellings.of(self, team: Str) -> Text { @by_key.get(team_key(team)) else team }

fn team_key(team: Str) -> Text { unicode.name_key(plain_text.visible(team)) }
