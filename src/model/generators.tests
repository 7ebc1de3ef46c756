// Draws changes of several shapes. The same seed always gives the same change.
import random
import ./world { Edit, Member, Rule, World }

const folders: List<Text> = ["", "a/", "ab/", "b/", "a/x/", "a/y/", "b/x/", "a/x/z/"]

// Most dependencies point to earlier files, and the few that don't may make cycles.
pub fn random_world(seed: u64, file_count: Size) -> World {
  var rng = random.new(seed)
  reviewers = List.filled_by(3 + rng.below(5), id => Member {
    name: "p{id}",
    capacity: if rng.chance(0.15) { 0 } else { 10 * rng.between(1, 15) },
  })

  names = reviewers.map(member => member.name)
  var rules = List<Rule>()
  for folder in folders {
    if folder != "" and rng.chance(0.3) { continue }
    rules.push(Rule {
      folder,
      owners: rng.sample(names, rng.between(1, 2)),
      inherit: rng.chance(0.3),
    })
  }

  paths = List.filled_by(file_count, id => "{folders[rng.below(folders.size)]}f{id}")
  density = rng.below(3)
  var world = World {
    files: [],
    rules,
    reviewers: reviewers + [Member { name: "outsider", capacity: 0 }],
  }

  for id, path in paths {
    depends_on = List.filled_by(rng.between(0, density), _ => {
      paths[rng.below(if rng.chance(0.2) { file_count } else { id + 1 })]
    })

    may_be_insider = world.owners(path).size > 1 or rng.chance(0.1 / F64(file_count))
    author = if may_be_insider { names[rng.below(names.size)] } else { "outsider" }
    lines = if rng.chance(0.05) { rng.below(200) } else { 5 * rng.below(9) }
    world.files.push(Edit { path, lines, author, depends_on })
  }

  world
}

// Small cycles that don't depend on each other, and that often can't fit. Many owners have the same
// capacity, so there are often several ways to overload them equally.
pub fn crowded_world(seed: u64) -> World {
  var rng = random.new(seed)
  names = List.filled_by(rng.between(3, 6), id => "p{id}")
  var world = World {
    files: [],
    rules: [],
    reviewers: names.map(name => Member { name, capacity: if rng.chance(0.8) { 40 } else { 30 } })
      + [Member { name: "outsider", capacity: 0 }],
  }

  for cycle in 0..8 {
    size = rng.between(2, 4)
    for id in 0..size {
      folder = "c{cycle}/d{id}/"
      world.rules.push(Rule {
        folder,
        owners: rng.sample(names, rng.between(1, 3)),
        inherit: false,
      })

      world.files.push(Edit {
        path: "{folder}f",
        lines: 10 * rng.between(1, 5),
        author: "outsider",
        depends_on: ["c{cycle}/d{(id + 1) % size}/f"],
      })
    }
  }

  world
}

// Many files are too large for anyone, or have no lines, and the capacities are close together.
pub fn heavy_world(seed: u64, file_count: Size) -> World {
  var world = random_world(seed, file_count), rng = random.new(seed)
  names = world.reviewers.map(member => member.name).filter(name => name != "outsider")
  for edit rule in world.rules { rule.owners = rng.sample(names, rng.between(1, 3)) }
  for edit member in world.reviewers {
    if member.capacity > 0 { member.capacity = [29, 30, 31, 39, 40, 41][rng.below(6)] }
  }

  for edit file in world.files {
    file.author = "outsider"
    file.lines = [0, 0, 5, 20, 40, 45, 45][rng.below(7)]
  }

  world
}

// Every file is too large for anyone, and none depends on another.
pub fn all_large_world(seed: u64, file_count: Size) -> World {
  var world = heavy_world(seed, file_count)
  for edit file in world.files { file = Edit { ..file, lines: 45, depends_on: [] } }
  world
}

// Each rule names one owner, who has room for any one file.
pub fn world_with_sole_owners(seed: u64) -> World {
  var world = random_world(seed, 24), rng = random.new(seed)
  for edit member in world.reviewers { member.capacity = 10 * rng.between(4, 9) }
  for edit rule in world.rules { rule.owners.truncate(1) }
  for edit file in world.files {
    file.author = "outsider"
    file.lines = min(file.lines, 40)
  }

  world
}

// Long chains keep each owner full in some rounds and free in others, so small cycles wait for
// several of them in turn.
pub fn stalling_world(seed: u64) -> World {
  var rng = random.new(seed)
  names = List.filled_by(4, id => "p{id}")
  var world = World {
    files: [],
    rules: names.map(name => Rule { folder: "{name}/", owners: [name], inherit: false }),
    reviewers: (names + ["outsider"]).map(name => Member { name, capacity: 50 }),
  }

  for id in 0..18 {
    path = "{names[rng.below(names.size)]}/f{id}"
    depends_on: List<Text> = if id % 6 == 0 { [] } else { [world.files[id - 1].path] }
    world.files.push(Edit { path, lines: 5 * rng.between(8, 10), author: "outsider", depends_on })
  }

  for cycle in 0..3 {
    paths = rng.sample(names, 2).map(name => "{name}/c{cycle}")
    for at, path in paths {
      var depends_on: List<Text> = [paths[1 - at]]
      if rng.chance(0.2) { depends_on.push(world.files[rng.below(18)].path) }
      world.files.push(Edit { path, lines: 5 * rng.below(5), author: "outsider", depends_on })
    }
  }

  world
}

// Separate chains of equal files, for owners whose capacity is a whole review or none. So reviews
// are full, and work seldom has one that it could have joined.
pub fn backlogged_world(seed: u64) -> World {
  var world = random_world(seed, 0), rng = random.new(~seed)
  for edit member in world.reviewers { member.capacity = min(member.capacity, 1) * 40 }
  for chain in 0..rng.between(1, 8) {
    folder = folders[rng.below(3)]
    for at in 0..rng.between(2, 5) {
      world.files.push(Edit {
        path: "{folder}c{chain}f{at}",
        lines: if rng.chance(0.1) { 0 } else { 20 },
        author: "outsider",
        depends_on: if at == 0 { [] } else { ["{folder}c{chain}f{at - 1}"] },
      })
    }
  }

  world
}

// Has about a third of the files go with some file, which may be the same one.
pub fn with_wishes(seed: u64, take world: World) -> World {
  var rng = random.new(~seed)
  paths = world.files.map(file => file.path)
  for edit file in world.files {
    if rng.chance(0.3) { file.goes_with = paths[rng.below(paths.size)] }
  }

  world
}
