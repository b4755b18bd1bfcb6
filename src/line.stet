// A line of tapes, in the order that they joined. A tape may be served out of turn, which passes
// over each one ahead of it, but only while all of those can still be passed over.
import server/store

// `allowed` is the limit at the time that the tape joined.
pub data Entry { tape: Int, passes: Size = 0, allowed: Size } where passes <= allowed

pub type Line { pub readonly entries: List<Entry> = [] }
pub Line is Equal, store.Row

pub fn Line.new() -> Line { Line {} }

pub fn Line.find(self, tape: Int) -> Int? { @entries.find_where(entry => entry.tape == tape) }
pub fn Line.has(self, tape: Int) -> Bool { @entries.any(entry => entry.tape == tape) }

// A tape that's already in line keeps its place and its count.
pub fn Line.join(edit self, tape: Int, allowed: Size) {
  claim @entries
    == if (old self).has(tape) { old @entries } else { old @entries + [Entry { tape, allowed }] }

  if not @has(tape) { @entries.push(Entry { tape, allowed }) }
}

// For a tape that's no longer wanted. Nobody is passed over.
pub fn Line.leave(edit self, tape: Int) {
  claim @entries == (old @entries).filter(entry => entry.tape != tape)

  @entries.retain(entry => entry.tape != tape)
}

// The same, for all the tapes that aren't wanted.
pub fn Line.keep_only(edit self, is_wanted: fn(Int) -> Bool) {
  @entries.retain(entry => is_wanted(entry.tape))
}

pub fn Line.may_serve(self, at: Int) -> Bool {
  0 <= at < @entries.size and @entries[..at].all(entry => entry.passes < entry.allowed)
}

// The front of the line, up to and including the first tape that can't be passed over again.
pub fn Line.contenders(self) -> [Entry] {
  claim result.size <= @entries.size and result == @entries[..result.size]
  claim every at in 0..@entries.size { @may_serve(at) == (at < result.size) }
  claim result.is_empty() == @entries.is_empty()

  last = @entries.find_where(entry => entry.passes == entry.allowed) else return @entries
  @entries[..last + 1]
}

// The most other tapes that can be served before this one: those ahead of it, and one for each time
// that it can still be passed over.
pub fn Line.longest_wait(self, at: Int) -> Int {
  require 0 <= at < @entries.size

  at + @entries[at].allowed - @entries[at].passes
}

// Takes a tape out of the line, and counts a pass against each one that was ahead of it.
pub fn Line.serve(edit self, at: Int) {
  require @may_serve(at)

  claim @entries.size == old @entries.size - 1 and @entries[at..] == (old @entries)[at + 1..]
  claim every i in 0..at {
    @entries[i].tape == (old @entries)[i].tape
      and @entries[i].allowed == (old @entries)[i].allowed
      and @entries[i].passes == (old @entries)[i].passes + 1
  }

  // Nobody starves: whoever is served, every other tape is one turn nearer, and can't go below 0.
  claim every i in 0..@entries.size {
    @longest_wait(i) == (old self).longest_wait(if i < at { i } else { i + 1 }) - 1
      and @longest_wait(i) >= 0
  }

  passed = @entries[..at].map(entry => Entry { ..entry, passes: entry.passes + 1 })
  @entries = passed + @entries[at + 1..]
}
