// The words that the game takes by themselves. Shares, and `keep` for none, are in shares.stet.
import ./series { Series }

pub type Command = quit | rules | next | cliff | hint | undo | vote(Bool) | other

// The request is trimmed and in lower case. A week can be dealt again from its seed, but a match is
// gone for good, so only `quit` leaves one.
pub table command_for(request: Str, series: Series) -> Command {
  "quit"                   | _         => :quit
  "q" or "exit"            | :week(_)  => :quit
  "rules" or "help" or "?" | _         => :rules
  "" or "next"             | _         => :next
  "cliff"                  | _         => :cliff
  "hint"                   | _         => :hint
  "undo"                   | :match(_) => :undo
  "yes" or "y" or "accept" | _         => :vote(true)
  "no" or "n" or "reject"  | _         => :vote(false)
  _                        | _         => :other
}
