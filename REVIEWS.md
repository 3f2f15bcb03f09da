# Reviews

## 2027-01-09, at f319a67
I found no wrong answer and no panic. I found three kinds of edit list that take quadratic time,
and the first takes quadratic memory too.

### What I tried
- 29,000 random editing sessions, through an optimized build of a caller, against a model written
  afresh in Python. They had every kind of edit, bad edits among good ones, and undos and redos in
  any order. Names included "", "a/b", "a_2", "a_2_2" and "junction". After each step I compared the
  library, and then every kind of question and a full flattening with the expanded graph.
- For each wrap, its ports, their order and names, and flattening it again. For wraps and
  flattenings, that they keep what reaches what.
- 25,000 adds, replaces, removes, wraps and flattens, each as a call and as an edit. The same ones
  were refused, though a `replace` that makes a ring and has another fault may name either.
- A patch of exactly 2^30 connections (accepted, in 21 s and 8.6 GB), one wire more, and a list that
  crosses that limit partway. Both were refused at the right edit.
- The README's examples, from a new project that adds the package.
- The README's slow bus. 4,000 strips take 3 s, as it says, and 8,000 take 11 s.
- Long lists, with the same edits in another order or split in two.

### Bugs
README.md says that a list of edits "takes time in proportion to its length plus the definitions
that it touches", apart from three cases. None of these is one of those cases. Each list is
accepted, and should cost about what the last column of its table does. "gain" is the README's
primitive.

**1. Deleting boxes and then making instances unique, in one list, uses up memory.**
"voice" is a chain of n gains, g0 to g(n-1). "song" has n voices, v0 to v(n-1). One list has
`:delete("voice", "gK")` for every gain but g0, and then `:make_unique("song", ["vK"])` for every
voice. The result is small: n patches of one box each.

| n | As one list | As two lists, the deletes and then the rest |
|-|-|-|
| 2,000 | 0.4 s, 0.7 GB | 4 ms, 9 MB |
| 4,000 | 1.6 s, 2.7 GB | 9 ms, 16 MB |
| 8,000 | 8.3 s, 10.7 GB | 19 ms, 31 MB |

I went no higher. At that rate, the 20,000 boxes of the editing ticket's case 8 would need 67 GB.

**2. Placing a patch and placing boxes inside it, by turns, takes quadratic time.**
"voice" and s0 to s(n-1) are empty patches. For each K, one list has `:place("sK", "v", "voice")`
and then `:place("voice", "gK", "gain")`.

| n | By turns | The same edits, with all of the first kind first |
|-|-|-|
| 20,000 | 1.6 s | 0.05 s |
| 40,000 | 6.3 s | 0.12 s |
| 100,000 | 42 s | 0.32 s |

**3. Removing copies and making new ones, by turns, takes quadratic time.**
"voice" holds one gain, and "song" has n + 1 voices. An earlier list has made v0 to v(n-1) unique,
so they're voice_2 to voice_(n+1). One list then resets each to a fresh copy, with
`:delete("song", "vK")`, `:remove` of its definition, `:place("song", "vK", "voice")` and
`:make_unique("song", ["vK"])`.

| n | Resetting them | Making them unique in the first place |
|-|-|-|
| 20,000 | 5.5 s | 0.05 s |
| 40,000 | 28 s | 0.25 s |
| 80,000 | 146 s | 0.31 s |

### For the owner to decide
- **Is it acceptable that some large wraps are now slow, or refused?** The last ticket says that the
  same wraps are refused as before, and that a large one stays fast. NOTES.md's open question and
  README.md name this gap, and an ordinary monitor desk falls into it. Each of n mics feeds its own
  channel, and every channel feeds "sum". Each player's headphones get "sum" and their own channel.
  That's 4n wires. Wrap the channels and "sum". The ports are the ones that the ticket asks for.

  | n | Now | Before that ticket, at 16a350d |
  |-|-|-|
  | 10,000 | 1.3 s, 1.5 GB | 0.04 s, 55 MB |
  | 20,000 | 5.3 s, 5.8 GB | 0.13 s, 123 MB |
  | 33,000 | Refused as too large, after using 8.6 GB | Accepted, in 0.27 s and 190 MB |

- **Should undoing a swap of port names rewire a later patch without warning?** Swap the names of
  stereo's inputs l and r in one list. Then add "booth", whose input goes to a stereo's input l and
  whose output comes from its output r, so that one reaches the other. Undo the swap. It's accepted
  and names only stereo as changed, but booth's input no longer reaches its output. That follows
  the rules for an undo, since booth's wire keeps the name "l".

## 2027-01-09, a second review, at bfaec22
I found two wrong refusals at the limit of 2^30, and one more kind of slow list. I found no wrong
answer to a question, and no panic. The code hasn't changed, so the three bugs above are still open.

### What I tried
All of it went through optimized builds of callers.
- 2,800 random lists of about 400 edits of every kind, in libraries of up to 83 definitions, against
  the same edits made one call at a time. The definitions, summaries and reported names agreed. So
  did 120,000 refusals at the end of such a list, of which 46,000 were rings. Each undo and redo
  also worked on another library, built from the same definitions in reverse order.
- Lists that go over the limit of 2^30 and come back, by `:place`, `:add` and `:replace`, with a
  `:replace`, a `:flatten` or a bad edit on the way, or with a second patch that stays over.
- Lists of 50,000 edits that add, wrap, flatten, replace, rename or remove as many nested levels,
  or place boxes in them from the top, from the bottom and out of order. Lists of as many edits to
  ports and names. Each took under 0.5 s.
- Small edits and flattenings around very wide or very large boxes, 100,000 calls of `add`, a stack
  of 300 undos, and the largest summary that the README mentions.

### Bugs
In the first two, "matrix" is a primitive whose 1,024 inputs each reach its 1,024 outputs. `small`
is a patch "rack" with one matrix, m0, and `big` is "rack" with 1,025 of them, which is over the
limit. Each call takes under a second.

**1. Some lists that go over the size limit and come back under are refused.**
NOTES.md says that such a list "is accepted, and any other fault is reported first". The last ticket
settled that too. Each of these should be accepted, and leave "rack" as `small`.

| The library has | The list | What happens |
|-|-|-|
| Nothing | `:add([matrix, big])`, `:replace([small])` | Refused at 0: "rack" is too large |
| matrix, `small` | `:replace([matrix, big])`, `:replace([small])` | Refused at 0, likewise |
| The same, but matrix is a patch that wires all its ports through one junction | `:replace([big])`, `:flatten("rack", "m0")`, `:replace([small])` | Refused at 1, likewise |

The first is accepted if its `:add` is split into `:add([matrix])` and `:add([big])`. The second is
accepted without the unchanged matrix in its batch, and the third without its `:flatten`.

Another fault isn't reported first, either. `:add([matrix, big])`, `:delete("rack", "nope")` should
be refused at 1 for the unknown instance, and is refused at 0 as too large.

**2. A refusal for size can blame the wrong patch and the wrong edit.**
The library has matrix, `small`, and "hall", which holds one rack, r. `full` is "hall" with r and
1,025 matrices. The list is `:replace([big])`, `:replace([full])`, `:replace([small])`.

Only "hall" is too large in the result, so by NOTES.md the refusal should name "hall" and position
1. It names "rack" and position 0, though that rack ends with one box. Without the edit at 1 the
list is accepted, and that edit alone is refused. If the list ends with `:delete("hall", "r")` and
`:remove("rack")` instead, the refusal still names "rack", which isn't in the result at all.

**3. A list of small `:add`s is very slow if they use a wide box.**
"wide" is a primitive with n inputs and n outputs, each input reaching one output. It's already in
the library. One list has 2,000 `:add`s, each of a patch with one wide, no ports and no wires. It
should cost about what the last two columns do, but grows with the square of n. README.md excepts
summarizing a patch with very many outputs, but these patches have none, and wide doesn't change.

| n | As 2,000 `:add`s | As one `:add` of them all | As 2,000 calls of `add` |
|-|-|-|-|
| 5,000 | 4.9 s | 0.5 s | 0.3 s |
| 10,000 | 16 s | 0.9 s | 0.5 s |
| 20,000 | 59 s | 1.8 s | 1.6 s |

`:replace` is as slow. At n = 20,000, replacing one such patch 500 times in a list takes 14 s.

### For the owner to decide
- **Is 10 MB for each undo of a one-wire edit acceptable?** The editing ticket says that an editor
  keeps hundreds of undos, and has a chain of 20,000 gains. In such a chain, 300 lists of one
  `:disconnect` each leave 3 GB of undos. That follows the rule that an undo holds whole
  definitions, but README.md's costs don't mention it.
- **Should README.md give the cost of asking for a large summary?** Its table of large answers says
  0.6 GB for 10,000 inputs that each reach 10,000 outputs. That's what adding the patch takes.
  Calling `summary` on it takes 8.5 GB and 5 s.
- **Is a densely wired patch bay worth speeding up?** A box passes each of n inputs straight to one
  output. Each of n gains feeds all of its inputs, and all of its outputs feed each of n other
  gains. Flattening it takes 0.3 s at n = 250, 2.2 s at 500 and 19 s at 1,000. That's eight times
  as long for four times the wires. README.md only says that flattening is "usually" linear, and
  doesn't list this case.
