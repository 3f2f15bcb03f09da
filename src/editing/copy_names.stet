// Names the copies that a list of edits makes. Each gets the lowest free suffix, from "_2" up.
//
// Trying every suffix for every copy would take quadratic time, so this remembers which were taken.
pub type CopyNames { suffixes: Map<Text, Suffixes> = Map() }  // Those of each name that's copied.

// Of the suffixes from 2 to `last`, only those in `freed` can be free.
type Suffixes { last: Int = 1, freed: Heap<Int> = Heap() }

pub fn CopyNames.new() -> CopyNames { CopyNames {} }

// The name for a copy of `original`, which the caller has to use.
pub fn CopyNames.next(edit self, original: Str, is_taken: fn(Text) -> Bool) -> Text {
  edit suffixes = @suffixes.get_or_insert(original, Suffixes {})
  loop {
    suffix = suffixes.freed.pop(is_lower) else (suffixes.last + 1)
    suffixes.last = max(suffixes.last, suffix)
    candidate = "{original}_{suffix}"
    if not is_taken(candidate) { return candidate }
  }
}

// A definition's old name may now be the first that's free for a copy.
pub fn CopyNames.note_freed(edit self, name: Str) {
  (stem, ending) = name.cut_last('_')
  suffix = (ending else return).to_int() else return
  edit suffixes = @suffixes.get(stem) else return
  if 2 <= suffix <= suffixes.last { suffixes.freed.push(suffix, is_lower) }
}

fn is_lower(a: Int, b: Int) -> Bool { a < b }
