// Which definitions have instances of which, while a list of edits places and deletes them.
// Definitions go by their numbers in the draft.
import ../layouts { Layout }

pub type Nesting {
  // For each definition, the patches that have instances of it.
  pub readonly users: List<Map<Size, Usage>>,

  // Some of the definitions are ranked, each after all of its users. This is what earlier searches
  // for a ring have found out, and it saves a long paste from repeating them for every box.
  ranks: List<Rank>,
  next_rank: Int = 0,
}

// `is_listed` says that the definition is in the `inside` of this user's rank.
pub type Usage { count: Int = 0, is_listed: Bool = false }

// `inside` has each ranked definition that this one uses, and maybe others that once were such.
type Rank { number: Int? = none, inside: List<Size> = [] }

// Each of these would have an instance of the next, and the last of the first.
pub data Ring { definitions: List<Size> }

pub fn Nesting.of(layouts: Map<Text, Layout>) -> Nesting {
  var users = List.filled(layouts.size, Map<Size, Usage>())
  for patch in 0..layouts.size {
    for _, placement in layouts.value_at(patch).placements {
      used =
        layouts.position(placement.definition) else panic("a library defines every name it uses")
      users[used].get_or_insert(patch, Usage {}).count += 1
    }
  }

  Nesting { users, ranks: List.filled(layouts.size, Rank {}) }
}

pub fn Nesting.add_definition(edit self) {
  @users.push(Map())
  @ranks.push(Rank {})
}

// Counts a new instance of `used` in `patch`, unless `patch` is inside `used`.
pub fn Nesting.add(edit self, patch: Size, used: Size) fails Ring {
  // `used` is about to have a new user, so it can only keep its rank if that comes before it.
  if @ranks[used].number is some(rank)
      and not (@ranks[patch].number is some(outer) and outer < rank) {
    @unrank(used)
  }

  // Each step goes outward from `patch`, and has the number of its users that have been tried.
  var path: List<(Size, Size)> = [(patch, 0)]
  while path.pop() is some((inner, tried)) {
    if inner == used {
      var ring = path.map(((each, _)) => each) + [used]
      ring[1..].reverse()
      fail Ring { definitions: ring }
    }

    if @ranks[inner].number is not none { continue }

    if tried < @users[inner].size {
      path.push((inner, tried + 1))
      path.push((@users[inner].key_at(tried), 0))
    } else {
      @rank(inner)
    }
  }

  at = @users[used].position_or_insert(patch, Usage {})
  @users[used].value_at(at).count += 1
  if @ranks[used].number is not none { @list_in_user(used, at) }
}

// Puts a definition last. Its users all have ranks.
fn Nesting.rank(edit self, used: Size) {
  @ranks[used].number = @next_rank
  @next_rank += 1
  for at in 0..@users[used].size { @list_in_user(used, at) }
}

fn Nesting.list_in_user(edit self, used: Size, at: Size) {
  if @users[used].value_at(at).is_listed { return }

  @users[used].value_at(at).is_listed = true
  @ranks[@users[used].key_at(at)].inside.push(used)
}

// Takes away a definition's rank, and those of all that are inside it. The others keep theirs.
fn Nesting.unrank(edit self, outermost: Size) {
  var pending: List<Size> = [outermost]
  while pending.pop() is some(outer) {
    @ranks[outer].number = none
    while @ranks[outer].inside.pop() is some(inner) {
      edit usage = @users[inner].get(outer) else continue
      usage.is_listed = false
      pending.push(inner)
    }
  }
}

pub fn Nesting.remove(edit self, patch: Size, used: Size) {
  @users[used][patch].count -= 1
  if @users[used][patch].count == 0 { @users[used].swap_remove(patch) }
}

// Whether a definition has more than one instance in the library.
pub fn Nesting.is_shared(self, used: Size) -> Bool {
  @users[used].size > 1 or @users[used].any((_, usage) => usage.count > 1)
}
