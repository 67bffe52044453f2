// The protocol's requests and replies, as text. README.md describes them.
import ./blocks { Block, Probability }
import ./owner { Change, Receipt }
import ./pairs { Outcome, Pair, Score }
import ./window { WindowReport, WindowSize }

const beyond_any_pair: u64 = 1 << 63

pub type Question = query(List<Score>) | blocks | window

// What a line asks for. A `bad_` one has a known command, and then a mistake.
pub type Request =
  | question(Question)
  | change(Change)
  | bad_question(Refusal)
  | bad_change(Refusal)
  | unknown

// The client is sent `ERR` and the case's name.
pub type Refusal =
  | unknown_command
  | bad_arguments
  | bad_score
  | bad_outcome
  | no_data
  | full
  | no_window
  | too_far

spec fn is_score(word: [u8], score: Score) -> Bool {
  word.utf8() is some(text) and pairs.score_from_text(text) == score
}

// `words` are "ADD" and then just these pairs, in order.
spec fn spell_upload(words: [List<u8>], upload: [Pair]) -> Bool {
  words.size == 1 + 2 * upload.size and words[0] == "ADD" and every at, pair in upload {
    is_score(words[1 + 2 * at], pair.score)
      and words[2 + 2 * at] == if pair.outcome == 1 { "1" } else { "0" }
  }
}

spec fn spell_query(words: [List<u8>], scores: [Score]) -> Bool {
  words.size == 1 + scores.size
    and words[0] == "QUERY"
    and every at, score in scores { is_score(words[1 + at], score) }
}

// `words` are `command` and then one number in decimal digits.
spec fn spell_number(words: [List<u8>], command: [u8]) -> Bool {
  words.size == 2 and words[0] == command and every byte in words[1] { byte.is_digit() }
}

pub fn request_of(line: [u8]) -> Request {
  claim if result is not :unknown {
    (result is :question(_) | :bad_question(_)) == is_question(line)
  }

  parse_request(line) catch refusal {
    if refusal is :unknown_command { return :unknown }
    if is_question(line) { :bad_question(refusal) } else { :bad_change(refusal) }
  }
}

// The words are taken one at a time, since a list of them could be eight times the line's size.
fn parse_request(line: [u8]) -> Request fails Refusal {
  // No word of the line is dropped, repeated or misplaced.
  claim if succeeds and result is :change(:upload(upload)) {
    spell_upload(line.word_list(), upload)
  }

  claim if succeeds and result is :question(:query(scores)) {
    spell_query(line.word_list(), scores)
  }

  claim if succeeds and result is :question(:blocks) {
    line.word_list().size == 1 and line.word_list()[0] == "BLOCKS"
  }

  claim if succeeds and result is :question(:window) {
    line.word_list().size == 1 and line.word_list()[0] == "WINDOW"
  }

  claim if succeeds and result is :change(:resize(size)) {
    spell_number(line.word_list(), "WINDOW") and size == value_of_digits(line.word_list()[1], 10)
  }

  claim if succeeds and result is :change(:forget(last)) {
    spell_number(line.word_list(), "FORGET")
      and last == min(value_of_digits(line.word_list()[1], 10), beyond_any_pair)
  }

  var words = (line.utf8() else fail Refusal.unknown_command).words()
  command = words.next() else fail Refusal.unknown_command
  match command {
    "ADD" => {
      var upload = List<Pair>()
      while words.next() is some(score) {
        invariant words.remaining() == line.word_list()[1 + 2 * upload.size..]

        outcome = words.next() else fail Refusal.bad_arguments
        upload.push(Pair { score: parse_score(score), outcome: parse_outcome(outcome) })
      }

      if upload.is_empty() { fail Refusal.bad_arguments }
      :change(:upload(upload))
    }
    "QUERY" => {
      scores = (copy words).map(parse_score)
      if scores.is_empty() { fail Refusal.bad_arguments }
      :question(:query(scores))
    }
    "BLOCKS" => if words.next() is none { :question(:blocks) } else { fail Refusal.bad_arguments }
    "WINDOW" => {
      size = words.next() else return :question(:window)
      if words.next() is not none { fail Refusal.bad_arguments }
      :change(:resize(window.parse_size(size) else fail Refusal.bad_arguments))
    }
    "FORGET" => {
      last = words.next() else fail Refusal.bad_arguments
      if words.next() is not none { fail Refusal.bad_arguments }
      :change(:forget(parse_pair_number(last)))
    }
    else => fail Refusal.unknown_command
  }
}

// This also tells of a line that has a mistake. Any word after `WINDOW` is taken for a size.
pub fn is_question(line: [u8]) -> Bool {
  var words = line.words()
  command = words.next() else return false
  command == "QUERY" or command == "BLOCKS" or (command == "WINDOW" and words.next() is none)
}

fn parse_score(word: Str) -> Score fails Refusal {
  pairs.score_from_text(word) else fail Refusal.bad_score
}

fn parse_outcome(word: Str) -> Outcome fails Refusal {
  match word {
    "0" => 0
    "1" => 1
    else => fail Refusal.bad_outcome
  }
}

// A number may have any length. Pairs are counted in an Int, so all that don't fit one are too far.
fn parse_pair_number(word: Str) -> u64 fails Refusal {
  if not word.bytes.all(byte => byte.is_digit()) { fail Refusal.bad_arguments }
  if word.bytes.parse_digits(10) is some(number) { u64(number) } else { beyond_any_pair }
}

// Returns none for a change that was cut short, since no reply would be true.
pub fn receipt_line(receipt: Receipt) -> Text? {
  match receipt {
    :accepted(total) => "OK {total}\n"
    :window(report) => window_line(report)
    :full => refusal_line(:full)
    :no_window => refusal_line(:no_window)
    :too_far => refusal_line(:too_far)
    :stopped => none
  }
}

// A query's reply is worded a piece at a time, since a long one is sent in parts.
pub fn start_answers(accepted: Int) -> Text { "OK {accepted}" }

pub fn add_answer(edit reply: Text, probability: Probability) { reply.add(" {probability}") }

pub fn end_answers(edit reply: Text) { reply.add("\n") }

pub fn blocks_header(accepted: Int, count: Int) -> Text { "OK {accepted} {count}\n" }

pub fn block_line(block: Block) -> Text {
  scores = "{pairs.score_text(block.low)} {pairs.score_text(block.high)}"
  "{scores} {block.weight} {block.positives} {block.mean()}\n"
}

pub fn window_line(report: WindowReport) -> Text {
  "OK {report.accepted} {report.held} {report.size}\n"
}

pub fn refusal_line(refusal: Refusal) -> Text { "ERR {refusal.name}\n" }

// These are sent as the listener closes a connection.
pub const busy_line = "ERR busy\n"
pub const too_long_line = "ERR too_long\n"
