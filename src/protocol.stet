// The protocol's requests and replies, as text. README.md describes them.
import ./blocks { Block }
import ./pairs { Outcome, Pair, Score }

pub type Request = add(List<Pair>) | query(List<Score>) | blocks

// The client is sent `ERR` and the case's name.
pub type Refusal = unknown_command | bad_arguments | bad_score | bad_outcome | no_data | full

pub fn parse_request(line: [u8]) -> Request fails Refusal {
  words = (line.utf8() else fail Refusal.unknown_command).words().list()
  match words {
    ["ADD", ..] => :add(parse_pairs(words[1..]))
    ["QUERY"] => fail Refusal.bad_arguments
    ["QUERY", ..] => :query(words[1..].map(parse_score))
    ["BLOCKS"] => :blocks
    ["BLOCKS", ..] => fail Refusal.bad_arguments
    else => fail Refusal.unknown_command
  }
}

fn parse_pairs(words: [Str]) -> List<Pair> fails Refusal {
  if words.is_empty() or words.size % 2 != 0 { fail Refusal.bad_arguments }
  words.chunks(2).map(two => Pair { score: parse_score(two[0]), outcome: parse_outcome(two[1]) })
}

fn parse_score(word: Str) -> Score fails Refusal {
  pairs.parse_score(word) else fail Refusal.bad_score
}

fn parse_outcome(word: Str) -> Outcome fails Refusal {
  match word {
    "0" => 0
    "1" => 1
    else => fail Refusal.bad_outcome
  }
}

pub fn block_line(block: Block) -> Text {
  scores = "{pairs.score_text(block.low)} {pairs.score_text(block.high)}"
  "{scores} {block.weight} {block.positives} {block.mean()}\n"
}

pub fn refusal_line(refusal: Refusal) -> Text { "ERR {refusal.name}\n" }
