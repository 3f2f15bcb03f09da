# Reviews

## 2027-01-09, at f319a67
I found no wrong answer and no panic. I found three kinds of edit list that take quadratic time,
and the first takes quadratic memory too.

### What I tried
- 29,000 random editing sessions, through an optimized build of a caller, against a model written
  afresh in Python. They had every kind of edit, bad edits among good ones, and undos and redos in
  any order. Names included "", "a/b", "a_2", "a_2_2" and "junction". After each step I compared the
  library, and then every kind of question and a full flattening with the expanded graph.
- For each wrap, its ports, their order and names, and flattening it again. For wraps and
  flattenings, that they keep what reaches what.
- 25,000 adds, replaces, removes, wraps and flattens, each as a call and as an edit. The same ones
  were refused, though a `replace` that makes a ring and has another fault may name either.
- A patch of exactly 2^30 connections (accepted, in 21 s and 8.6 GB), one wire more, and a list that
  crosses that limit partway. Both were refused at the right edit.
- The README's examples, from a new project that adds the package.
- The README's slow bus. 4,000 strips take 3 s, as it says, and 8,000 take 11 s.
- Long lists, with the same edits in another order or split in two.

### Bugs
README.md says that a list of edits "takes time in proportion to its length plus the definitions
that it touches", apart from three cases. None of these is one of those cases. Each list is
accepted, and should cost about what the last column of its table does. "gain" is the README's
primitive.

**1. Deleting boxes and then making instances unique, in one list, uses up memory.**
"voice" is a chain of n gains, g0 to g(n-1). "song" has n voices, v0 to v(n-1). One list has
`:delete("voice", "gK")` for every gain but g0, and then `:make_unique("song", ["vK"])` for every
voice. The result is small: n patches of one box each.

| n | As one list | As two lists, the deletes and then the rest |
|-|-|-|
| 2,000 | 0.4 s, 0.7 GB | 4 ms, 9 MB |
| 4,000 | 1.6 s, 2.7 GB | 9 ms, 16 MB |
| 8,000 | 8.3 s, 10.7 GB | 19 ms, 31 MB |

I went no higher. At that rate, the 20,000 boxes of the editing ticket's case 8 would need 67 GB.

**2. Placing a patch and placing boxes inside it, by turns, takes quadratic time.**
"voice" and s0 to s(n-1) are empty patches. For each K, one list has `:place("sK", "v", "voice")`
and then `:place("voice", "gK", "gain")`.

| n | By turns | The same edits, with all of the first kind first |
|-|-|-|
| 20,000 | 1.6 s | 0.05 s |
| 40,000 | 6.3 s | 0.12 s |
| 100,000 | 42 s | 0.32 s |

**3. Removing copies and making new ones, by turns, takes quadratic time.**
"voice" holds one gain, and "song" has n + 1 voices. An earlier list has made v0 to v(n-1) unique,
so they're voice_2 to voice_(n+1). One list then resets each to a fresh copy, with
`:delete("song", "vK")`, `:remove` of its definition, `:place("song", "vK", "voice")` and
`:make_unique("song", ["vK"])`.

| n | Resetting them | Making them unique in the first place |
|-|-|-|
| 20,000 | 5.5 s | 0.05 s |
| 40,000 | 28 s | 0.25 s |
| 80,000 | 146 s | 0.31 s |

### For the owner to decide
- **Is it acceptable that some large wraps are now slow, or refused?** The last ticket says that the
  same wraps are refused as before, and that a large one stays fast. NOTES.md's open question and
  README.md name this gap, and an ordinary monitor desk falls into it. Each of n mics feeds its own
  channel, and every channel feeds "sum". Each player's headphones get "sum" and their own channel.
  That's 4n wires. Wrap the channels and "sum". The ports are the ones that the ticket asks for.

  | n | Now | Before that ticket, at 16a350d |
  |-|-|-|
  | 10,000 | 1.3 s, 1.5 GB | 0.04 s, 55 MB |
  | 20,000 | 5.3 s, 5.8 GB | 0.13 s, 123 MB |
  | 33,000 | Refused as too large, after using 8.6 GB | Accepted, in 0.27 s and 190 MB |

- **Should undoing a swap of port names rewire a later patch without warning?** Swap the names of
  stereo's inputs l and r in one list. Then add "booth", whose input goes to a stereo's input l and
  whose output comes from its output r, so that one reaches the other. Undo the swap. It's accepted
  and names only stereo as changed, but booth's input no longer reaches its output. That follows
  the rules for an undo, since booth's wire keeps the name "l".
