// Checks a batch of whole definitions, and puts them in a draft.
//
// Where there's more than one fault, the order of checking decides which a refusal names. The order
// of counting their instances does the same for a later edit's ring, or a definition that's in use.
// tests/which_fault.tests has an example for each sort here.
part of drafts

// Adds or replaces definitions, where that can't break a patch outside the batch.
fn Draft.put(edit self, batch: [Definition]) fails Problem {
  ordered = inner_to_outer(batch)
  @make_room(batch)
  @rewrite_all(ordered)
  @nest_all(ordered)
}

// Like `put`, but it also writes the `endangered` patches again as they are, to check their wires.
fn Draft.put_and_recheck(edit self, batch: [Definition], endangered: [Definition]) fails Problem {
  all = batch + endangered
  ordered = inner_to_outer(all)
  @make_room(batch)
  @rewrite_all(ordered)

  // Those patches can pull the batch into another order, so it's sorted by itself for this.
  @nest_all(inner_to_outer(batch))
}

// All of the old instances go first, since a batch can turn a nesting inside out.
fn Draft.make_room(edit self, batch: [Definition]) {
  for definition in batch {
    number = @bench.names.number_of(definition.name) else @define(definition.name)
    @bench.open(number)
    @unnest_boxes(number)
  }
}

// From inner to outer, each patch's wires are checked against its boxes' new ports.
fn Draft.rewrite_all(edit self, ordered: [read Definition]) fails Problem {
  for definition in ordered { @bench.rewrite(definition) }
}

// From inner to outer, the search for a ring never passes through the rest of the batch.
fn Draft.nest_all(edit self, ordered: [read Definition]) fails Problem {
  for definition in ordered {
    number = @bench.find(definition.name)
    for used in @bench.used_by(number) { @nest(number, used) }
  }
}

// The other patches whose wires could dangle after these replacements.
fn Draft.open_endangered(edit self, batch: [Definition]) -> List<Definition> fails Problem {
  var users = Set<Size>()
  for definition in batch {
    number = @bench.find(definition.name)
    if not @bench.keeps_ports(number, definition) { users.extend(@nesting.users[number].keys()) }
  }

  if users.is_empty() { return [] }

  patches = users.map(user => {
    @bench.open(user)
    @bench.compact(user)
    @bench.written(user)
  })

  in_checking_order(patches, batch)
}

// Those that use the batch's first definition come first, and so on, as they do for the call. Each
// group is from inner to outer. Any that are in the batch themselves are left out.
fn in_checking_order(users: [Definition], batch: [Definition]) -> List<Definition> fails Problem {
  replaced = Set.of(batch.map(definition => copy definition.name))
  var groups = List.filled(replaced.size, List<Definition>())
  for user in inner_to_outer(users) {
    if replaced.has(user.name) { continue }

    first_used = user.used_names().filter_map(name => replaced.position(name)).min()
    groups[first_used else panic("it uses one of them")].push(user)
  }

  var ordered = List<Definition>()
  for group in take groups { ordered.append(group) }
  ordered
}
