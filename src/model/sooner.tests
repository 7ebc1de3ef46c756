// The model of what could have gone sooner. It works on a report's reviews, and tries every set of
// files where the program has a bounded search.
import ../change { Limits }
import ../report { FileEntry, Report, ReviewEntry }
import ./world { World, may_be_one_review, shares_in }

// `host` is the review in the round before that these files would have to join.
pub data Piece { review: Int, host: ReviewEntry?, files: List<FileEntry> }

pub fn files_in(pieces: [Piece]) -> List<FileEntry> {
  Map.of(pieces.flat_map(piece => piece.files), file => (file.path, file)).values()
}

pub fn share_in(pieces: [Piece], name: Str) -> Int { shares_in(files_in(pieces)).get(name) else 0 }

pub fn reassigned(pieces: [Piece], files: [FileEntry], approver: Str) -> List<Piece> {
  pieces.map(piece => Piece {
    ..piece,
    files: piece.files.map(file => if files.has(file) {
      FileEntry { ..file, approver }
    } else {
      file
    }),
  })
}

// The files of each review that these pieces would join, with them in it.
pub fn joined_reviews(pieces: [Piece]) -> List<List<FileEntry>> {
  pieces.filter_map(piece => piece.host).map(host => {
    host.files + files_in(pieces.filter(piece => piece.host?.number == host.number))
  })
}

// Whether dependencies and the limits would let these files go in the round `before` their own.
// They'd be a review by themselves, or else join the only one there that they depend on.
pub fn could_go_in(
  world: World,
  limits: Limits,
  files: [FileEntry],
  before: [ReviewEntry],
) -> Bool {
  needed = files.flat_map(file => world.file(file.path).depends_on)
  hosts = before.filter(review => review.files.any(file => needed.has(file.path)))
  [host] = hosts else return hosts.is_empty()
  joined = host.files + files
  may_be_one_review(joined, limits)
}

pub fn keep_limits(pieces: [Piece], limits: Limits) -> Bool {
  // A piece that shares a file with one that joins a review takes space there too.
  pieces.filter_map(piece => piece.host).all(host => {
    var guests = pieces.filter(piece => piece.host?.number == host.number)
    for _ in pieces {
      paths = files_in(guests).map(file => file.path)
      guests = pieces.filter(piece => piece.files.any(file => paths.has(file.path)))
    }

    guests.all(piece => (piece.host?.number else host.number) == host.number)
      and may_be_one_review(host.files + files_in(guests), limits)
  })
}

// A piece for each of this person's files that has lines, and could go in the round before.
pub fn ready_pieces(
  world: World,
  limits: Limits,
  name: Str,
  reviews: [ReviewEntry],
  before: [ReviewEntry],
) -> List<Piece> {
  var pieces = List<Piece>()
  for review in reviews {
    for file in review.files.filter(each => each.approver == name and each.lines > 0) {
      files = world.piece_for(file, review)
      if not could_go_in(world, limits, files, before) { continue }
      needed = files.flat_map(each => world.file(each.path).depends_on)
      hosts = before.filter(other => other.files.any(each => needed.has(each.path)))
      pieces.push(Piece { review: review.number, host: hosts.first(), files })
    }
  }

  pieces
}

// Tries every set of these pieces, for one that could go together and has more than `room` of this
// person's lines. Returns its files, or no files if there's no such set.
pub fn more_than(room: Int, name: Str, pieces: [Piece], limits: Limits) -> List<FileEntry> {
  var sets: List<(Size, List<Piece>)> = [(0, [])]
  while sets.pop() is some((done, chosen)) {
    if share_in(chosen + pieces[done..], name) <= room or not keep_limits(chosen, limits) {
      continue
    }

    if share_in(chosen, name) > room { return files_in(chosen) }
    sets.append([(done + 1, chosen), (done + 1, chosen + [pieces[done]])])
  }

  []
}

// The most of this person's lines in any set of these pieces that could go together.
pub fn most_for(name: Str, pieces: [Piece], limits: Limits) -> Int {
  var most = 0
  loop {
    files = more_than(most, name, pieces, limits)
    most = shares_in(files).get(name) else return most
  }
}

// The numbers of those of these reviews that the report says wait for this person.
pub fn blamed_on(report: Report, name: Str, reviews: [ReviewEntry]) -> List<Int> {
  reviews.map(review => review.number).filter(number => {
    report.hold_ups.any(owner => owner.name == name and owner.delayed_reviews.has(number))
  })
}

// All of someone's work in a round that's ready a round sooner, if it's more than they have room
// for. It may be neither named nor excused, if a stall accounts for each review that's listed.
pub data Wait { name: Text, is_named: Bool, is_excused: Bool, pieces: List<Piece> }

pub fn waits_in(
  world: World,
  report: Report,
  reviews: [ReviewEntry],
  before: [ReviewEntry],
  stalled: Set<(Text, Int)>,
) -> List<Wait> {
  var waits = List<Wait>()
  for name in world.reviewers.map(member => member.name) {
    pieces = ready_pieces(world, report.limits, name, reviews, before)
    if share_in(pieces, name) > world.own_room(name, report.limits, before) {
      blamed = blamed_on(report, name, reviews)
      waits.push(Wait {
        name,
        is_named: blamed.any(number => not stalled.has((name, number))),
        is_excused: not pieces.all(piece => blamed.has(piece.review)),
        pieces,
      })
    }
  }

  waits
}

// Someone's `part` of `files` that must share a review and have several approvers. They had no room
// for it in a `round` before the last, in which those files could have been a review by themselves.
pub data Stall {
  name: Text,
  review: Int,
  round: Int,
  part: List<FileEntry>,
  files: List<FileEntry>,
}

pub fn stalls_in(world: World, report: Report) -> List<Stall> {
  rounds = report.reviews.group_by(review => review.round)
  var stalls = List<Stall>()
  for review in report.reviews.filter(each => each.approvers.size > 1) {
    for _, files in review.files.group_by(
      file => world.piece_for(file, review).map(each => each.path)
    ) {
      parts = files.group_by(file => file.approver)
      if parts.size < 2 { continue }

      needed = Set.of(files.flat_map(file => world.file(file.path).depends_on))
        .difference(Set.of(files.map(file => file.path)))
      latest = report.reviews.last_where(other => other.files.any(file => needed.has(file.path)))
      for round in (latest?.round else 0) + 1..review.round - 1 {
        for name, part in parts {
          if part.sum(file => file.lines) > world.own_room(name, report.limits, rounds[round]) {
            stalls.push(Stall { name, review: review.number, round, part, files })
          }
        }
      }
    }
  }

  stalls
}
