// Finds the pieces of work with the most lines that could all have gone at once, under every limit
// on a review.
//
// This is a knapsack whose items depend on each other, which has no fast exact method. If there are
// too many choices, the search forgets what told them apart. It can then only count too much.
import ../change { FileId, Limits, ReviewSize }
import ./choices { Choice, Piece, in_order, last_uses, max_remembered }
import ./contents { Contents, union }
import ./routes { Routes }

// The most lines of these pieces that could all go at once, or `upper_bound` if that's less.
pub fn best_total(routes: Routes, limits: Limits, pieces: [Piece], upper_bound: Int) -> Int {
  plan = routes.plan
  order = in_order(plan, pieces)
  last_use = last_uses(order)
  var choices: List<(Choice, Int)> = [(Choice { contents: routes.reviews[order[0].host] }, 0)]
  var forgotten = Set<FileId>()
  for at, piece in order {
    if at > 0 and piece.host != order[at - 1].host {
      choices = merged(choices, choice => {
        Choice {
          contents: routes.reviews[piece.host],
          apart: choice.apart,
          elsewhere: union(choice.elsewhere, choice.joined),
        }
      })
    }

    files = piece.files.filter(file => not forgotten.has(file))
    var grown = List<(Choice, Int)>()
    for (choice, lines) in choices {
      if files.any(file => choice.elsewhere.has(file)) { continue }
      if choice.joined_by(plan, limits, files) is some(larger) {
        grown.push((larger, lines + piece.lines))
      }

      if piece.may_go_alone and not files.any(file => choice.joined.has(file)) {
        grown.push((Choice { ..choice, apart: union(choice.apart, files) }, lines + piece.lines))
      }
    }

    choices.append(grown)
    if choices.any(((_, lines)) => lines >= upper_bound) { return upper_bound }

    choices = merged(choices, choice => choice.remembering(file => last_use[file] > at))
    if is_too_much(choices) {
      // How full the review is goes first. It tells the most choices apart, and it costs least to
      // forget, since `upper_bound` still allows for the limit on lines.
      choices = merged(choices, choice => without_lines(choice))
    }

    if is_too_much(choices) {
      // If that's not enough, only the count of files is kept. Later pieces then get the files that
      // have joined for nothing, since some choices have paid for them.
      for (choice, _) in choices { forgotten.extend(choice.joined) }
      choices = merged(choices, choice => with_only_its_count_of_files(choice))
    }
  }

  choices.map(((_, lines)) => lines).max() else panic("one choice is to move nothing")
}

// Of the choices that look the same, only the one with the most lines that count matters.
fn merged(choices: [(Choice, Int)], look: fn(Choice) -> Choice) -> List<(Choice, Int)> {
  var best = Map<Choice, Int>()
  for (choice, lines) in choices {
    edit most = best.get_or_insert(look(choice), lines)
    most = max(most, lines)
  }

  best.map((choice, lines) => (choice, lines))
}

fn without_lines(take choice: Choice) -> Choice {
  choice.contents.size.lines = 0
  choice
}

fn with_only_its_count_of_files(choice: Choice) -> Choice {
  Choice { contents: Contents { size: ReviewSize { files: choice.contents.size.files } } }
}

fn is_too_much(choices: [(Choice, Int)]) -> Bool {
  choices.sum(((choice, _)) => 1 + choice.joined.size + choice.apart.size + choice.elsewhere.size)
    > max_remembered
}
