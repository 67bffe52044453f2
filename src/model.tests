// A slow isotonic fit for tests to compare with. It merges nothing, and shares no code with the
// server. From the lowest score left, it takes the longest run of scores that has the least mean,
// which traces the greatest convex minorant of the running totals.
import ./blocks { Block }
import ./owner { Change, Receipt }
import ./pairs { Pair }
import ./window { WindowReport, WindowSize }

pub fn fit_of(all: [Pair]) -> List<Block> {
  sorted = all.sorted_by(pair => pair.score)
  var fit = List<Block>(), start = 0
  while start < sorted.size {
    var best_weight = 0, best_positives = 0, positives = 0
    for at in start..sorted.size {
      weight = at - start + 1
      positives += sorted[at].outcome
      if sorted.get(at + 1)?.score == sorted[at].score { continue }
      if positives * best_weight <= best_positives * weight {
        (best_weight, best_positives) = (weight, positives)
      }
    }

    (low, high) = (sorted[start].score, sorted[start + best_weight - 1].score)
    fit.push(Block { low, high, weight: best_weight, positives: best_positives })
    start += best_weight
  }

  fit
}

// The calibrated answer for `score`, as a reply has it.
pub fn answer(fit: [Block], score: Int) -> Text {
  block = fit.last_where(each_block => each_block.low <= score) else fit[0]
  answer_text(rounded(block.positives, block.weight))
}

// The answer with `--smooth`. Of the runs of blocks that include the score's own, it takes the end
// that gives the least credited mean, and the start that then gives the greatest.
pub fn smoothed_answer(fit: [Block], score: Int) -> Text {
  own = fit.find_last_where(block => block.low <= score) else 0
  var greatest = 1
  for start in 0..=own {
    var least = 999_999_999
    for end in own..fit.size {
      run = fit[start..end + 1]
      mean = rounded(run.sum(block => block.positives + 1), run.sum(block => block.weight + 2))
      least = min(least, mean)
    }

    greatest = max(greatest, least)
  }

  answer_text(greatest)
}

fn rounded(positives: Int, weight: Int) -> Int {
  (2_000_000_000 * positives + weight) / (2 * weight)
}

fn answer_text(billionths: Int) -> Text {
  "{billionths / 1_000_000_000}.{(billionths % 1_000_000_000).zero_pad(9)}"
}

// A server that takes one change at a time. Each held pair has its number beside it.
pub data Server {
  window: WindowSize? = none,
  is_smooth: Bool = false,
  accepted: Int = 0,
  held: List<(Int, Pair)> = [],
}

pub fn Server.held_pairs(self) -> List<Pair> { @held.map(((_, pair)) => pair) }

pub fn Server.apply(edit self, change: Change) -> Receipt {
  if change is not :upload(_) and @window is none { return :no_window }
  match change {
    :upload(all) => for pair in all {
      @accepted += 1
      @held.push((@accepted, pair))
    }
    :resize(size) => @window = size
    :forget(last) if last > @accepted => return :too_far
    :forget(last) => @held.retain(((number, _)) => number > last)
  }

  if @window is some(size) {
    while @held.size > size { @held.remove(0) }
    if change is not :upload(_) {
      return :window(WindowReport { accepted: @accepted, held: @held.size, size })
    }
  }

  :accepted(@accepted)
}
