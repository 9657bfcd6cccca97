// How the person did, beside the most that they could have won.
import ./cliff { Measures }
import ./deal { Weekday }
import ./wording { columns, measures }

pub data Harvest { weekday: Weekday, won: Measures, par: Measures, hints: Size }

table Growth | sprig: Str | verdict: Str {
  blooming   | "--<-<@"   | "Your garden is in full bloom."
  budding    | "--<-o"    | "Your garden is in bud."
  sprouting  | "--<"      | "Your garden is thirsty."
  bare       | "."        | "Your garden is dust."
}

fn growth(won: Int, par: Int) -> Growth {
  if won >= par { return :blooming }
  if 4 * won >= 3 * par { return :budding }
  if won > 0 { :sprouting } else { :bare }
}

pub fn Harvest.sentence(self) -> Text {
  beside = if @won == @par { "No play could win more." } else { "The best play wins {@par}." }
  "You carry home {measures(@won)}. {beside}"
}

// Sums up the days that were finished, with a plant for each.
pub fn ledger(harvests: [Harvest]) -> List<Text> {
  if harvests.is_empty() { return [] }
  won = harvests.sum(harvest => Int(harvest.won))
  par = harvests.sum(harvest => Int(harvest.par))
  hints = harvests.sum(harvest => harvest.hints)

  var rows: List<List<Text>> = [["", "won", "best", "hints"]]
  for day in harvests {
    rows.push([day.weekday.title, "{day.won}", "{day.par}", "{day.hints}"])
  }

  rows.push(["In all", "{won}", "{par}", "{hints}"])

  var lines = columns(rows)
  for at, day in harvests { lines[at + 1] += "  {growth(day.won, day.par).sprig}" }
  ["", "=== Your garden ==="] + lines + ["", growth(won, par).verdict]
}
