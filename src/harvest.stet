// How the person did, beside the most that they could have won.
import ./cliff { Measures }
import ./deal { Weekday }
import ./wording { columns, measures }

pub data Harvest { weekday: Weekday, won: Measures, best: Measures, hints: Size }

table Growth | sprig: Str | verdict: Str {
  blooming   | "--<-<@"   | "Your garden is in full bloom."
  budding    | "--<-o"    | "Your garden is in bud."
  sprouting  | "--<"      | "Your garden is thirsty."
  bare       | "."        | "Your garden is dust."
}

fn growth(won: Int, best: Int) -> Growth {
  if won >= best { return :blooming }
  if 4 * won >= 3 * best { return :budding }
  if won > 0 { :sprouting } else { :bare }
}

pub fn Harvest.sentence(self) -> Text {
  beside = if @won == @best { "No play could win more." } else { "The best play wins {@best}." }
  "You carry home {measures(@won)}. {beside}"
}

// Sums up the days that were finished, with a plant for each.
pub fn ledger(harvests: [Harvest]) -> List<Text> {
  if harvests.is_empty() { return [] }
  won = harvests.sum(harvest => Int(harvest.won))
  best = harvests.sum(harvest => Int(harvest.best))
  hints = harvests.sum(harvest => harvest.hints)

  var rows: List<List<Text>> = [["", "won", "best", "hints"]]
  for day in harvests {
    rows.push([day.weekday.title, "{day.won}", "{day.best}", "{day.hints}"])
  }

  rows.push(["In all", "{won}", "{best}", "{hints}"])

  var lines = columns(rows)
  for at, day in harvests { lines[at + 1] += "  {growth(day.won, day.best).sprig}" }
  ["", "=== Your garden ==="] + lines + ["", growth(won, best).verdict]
}
