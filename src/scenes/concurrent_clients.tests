// Several clients act at once, and their replies have to fit one order of the requests.
import concurrency_check { Call, Timing }
import sim
import tasks
import server/scenarios
import /src/main { send, with_server }
import /src/model
import /src/owner { Change }
import /src/pairs { Pair }
import /src/protocol { Question }

test "clients that upload at once each get a different count" with scenarios {
  with_server(() => {
    replies = simulate(only: [], () => tasks.map_index(3, i => send("client-{i}", "ADD {i} 1\n")))
    expect replies.sorted() == ["OK 1\n", "OK 2\n", "OK 3\n"]
  })
}

// In these tests, a score is the whole number that's sent.
type Step = question(Question) | change(Change)

fn any_step() -> Step {
  size = 1 + Sim.below(3)
  match Sim.below(4) {
    0 => :question(:blocks)
    1 => :question(:query(List.filled_by(size, _ => Sim.below(8) - 1)))
    else => :change(:upload(List.filled_by(size, _ => Pair {
      score: Sim.below(6),
      outcome: Sim.below(2),
    })))
  }
}

fn any_step_with_window() -> Step {
  match Sim.below(6) {
    0 => :question(:window)
    1 => :change(:resize(1 + Sim.below(6)))
    2 => :change(:forget(u64(Sim.below(9))))
    else => any_step()
  }
}

fn request_line(step: Step) -> Text {
  match step {
    :question(:query(scores)) => "QUERY {scores.map(score => "{score}").join(" ")}\n"
    :question(:blocks) => "BLOCKS\n"
    :question(:window) => "WINDOW\n"
    :change(:upload(all)) => "ADD {all.map(pair => "{pair.score} {pair.outcome}").join(" ")}\n"
    :change(:resize(size)) => "WINDOW {size}\n"
    :change(:forget(last)) => "FORGET {last}\n"
  }
}

// What a server that took one request at a time would reply. It words the replies itself, so that a
// slip in protocol.stet shows.
fn model_reply(edit server: model.Server, step: Step) -> Text {
  match step {
    :question(question) => model_answer(edit server, question)
    :change(change) => receipt_line(server.apply(change))
  }
}

fn model_answer(edit server: model.Server, question: Question) -> Text {
  fit = model.fit_of(server.held_pairs())
  match question {
    :window => receipt_line(server.apply(:forget(0)))  // which only reports
    :query(_) if server.held.is_empty() => "ERR no_data\n"
    :query(scores) if server.is_smooth =>
      "OK {server.accepted} {scores.map(score => model.smoothed_answer(fit, score)).join(" ")}\n"
    :query(scores) =>
      "OK {server.accepted} {scores.map(score => model.answer(fit, score)).join(" ")}\n"
    :blocks => {
      var reply = "OK {server.accepted} {fit.size}\n"
      for block in fit {
        mean = model.answer(fit, block.low)
        reply.add("{block.low} {block.high} {block.weight} {block.positives} {mean}\n")
      }

      reply
    }
  }
}

fn receipt_line(receipt: owner.Receipt) -> Text {
  match receipt {
    :accepted(total) => "OK {total}\n"
    :window(report) => "OK {report.accepted} {report.held} {report.size}\n"
    else => "ERR {receipt}\n"
  }
}

fn run_client(name: Str, next_step: fn() -> Step) -> List<Call<Step, Text>> {
  pace = Timing { gaps: [0s, 0s, 1ms, 150ms] }
  List.filled_by(4, _ => {
    concurrency_check.call(next_step(), pace, step => send(name, request_line(step)))
  })
}

fn expect_one_order(start: model.Server, next_step: concurrent fn() -> Step) {
  simulate(only: [], () => {
    calls = concurrency_check.merge(tasks.map_index(3, i => run_client("client-{i}", next_step)))
    violation = concurrency_check.find_violation(start, calls, (server, call) => {
      call.result == model_reply(edit server, call.request)
    })

    expect violation is none
  })
}

test "replies during concurrent uploads fit one order of the requests" with scenarios {
  with_server(() => expect_one_order(model.Server {}, any_step))
}

test "replies fit one order of the requests when clients also resize the window and forget"
    with scenarios {
  with_server(
    "--window 4",
    () => expect_one_order(model.Server { window: 4 }, any_step_with_window),
  )
}

test "smoothed replies fit one order of concurrent uploads, resizes and forgets" with scenarios {
  with_server("--window 4 --smooth", () => {
    expect_one_order(model.Server { window: 4, is_smooth: true }, any_step_with_window)
  })
}
