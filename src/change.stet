// The change to be split, once its names and paths have been resolved to numbers.

pub type Lines = Int where it >= 0
pub type FileId = Size  // a position in Change.files
pub type Person = Size  // a position in Change.reviewers

// `capacity` is how many changed lines they can review in one round.
pub data Reviewer { name: Text, capacity: Lines }

pub data File {
  path: Text,
  lines: Lines,
  author: Person,
  owners: List<Person> = [],
  depends_on: List<FileId> = [],
  goes_with: FileId? = none,  // only a wish to share its review, and no dependency
}

pub data Change { files: List<File>, reviewers: List<Reviewer> }

// The people who may approve this file.
pub fn File.entitled(self) -> List<Person> {
  claim every person: Person {
    result.has(person) == (@owners.has(person) and @author != person)
  }

  @owners.filter(owner => @author != owner)
}

expect File { path: "a", lines: 1, author: 1, owners: [0, 1, 2] }.entitled() == [0, 2]
expect File { path: "a", lines: 1, author: 2, owners: [0, 1] }.entitled() == [0, 1]

pub type Limit = Int where it >= 1

// What one review may hold, unless it can't be split.
pub data Limits { max_lines: Limit, max_approvers: Limit, max_files: Limit? = none }

pub fn Limits.allow_files(self, count: Int) -> Bool {
  @max_files is not some(most) or count <= most
}

// What the limits on lines and files count, in a review or in files that might be one.
pub data ReviewSize { lines: Int = 0, files: Int = 0 }

pub fn ReviewSize.of(change: Change, files: [FileId]) -> ReviewSize {
  ReviewSize { lines: files.sum(file => change.files[file].lines), files: files.size }
}

pub fn ReviewSize.plus(self, other: ReviewSize) -> ReviewSize {
  ReviewSize { lines: @lines + other.lines, files: @files + other.files }
}

pub fn Limits.allow_size(self, size: ReviewSize) -> Bool {
  size.lines <= @max_lines and @allow_files(size.files)
}

test "a review may have just as many lines and files as its limits, and no more" {
  limits = Limits { max_lines: 9, max_approvers: 1, max_files: 2 }
  expect limits.allow_size(ReviewSize { lines: 9, files: 2 })
  expect not limits.allow_size(ReviewSize { lines: 10, files: 2 })
  expect not limits.allow_size(ReviewSize { lines: 9, files: 3 })
  expect Limits { ..limits, max_files: none }.allow_size(ReviewSize { lines: 9, files: 3 })
}

// The lines that they can be given in a round. Someone with no capacity only gets files that nobody
// else can take. They get a review's worth at a time, since a round for each file would help
// nobody.
pub fn Reviewer.allowance(self, limits: Limits) -> Lines {
  if @capacity > 0 { @capacity } else { limits.max_lines }
}
