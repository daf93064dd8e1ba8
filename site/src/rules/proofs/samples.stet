part of samples

spec fn has_untitled(lines: [Text], first: Str, last: Str) -> Bool {
  (any line in lines { line == "{first} {last}" })
    and if spelling.initial(first) returns initial {
      any line in lines { line == "{initial}. {last}" }
    }
}

// The current name's lines are of other kinds.
spec fn has_if_former(lines: [Text], first: Str, last: Str, names: Names) -> Bool {
  (first == names.first and last == names.last) or has_untitled(lines, first, last)
}

spec fn has_titled(lines: [Text], title: Title, first: Str, last: Str) -> Bool {
  (any line in lines { line == "{title.label} {last}" })
    and any line in lines { line == "{title.label} {first} {last}" }
}

spec fn has_pair(samples: [Sample], one: Person, other: Person) -> Bool {
  any sample in samples {
    sample.made_for.has(one.id) and sample.made_for.has(other.id)
  }
}

// Says that the map has just the first `done` samples, each merged under its key.
spec fn is_merged(by_key: Map<Text, Sample>, all: [Sample], keys: [Text], done: Int) -> Bool {
  0 <= done <= all.size
    and keys.size == all.size
    and (every key, merged in by_key {
      any at in 0..done { keys[at] == key and all[at].line == merged.line }
    })
    and (every at in 0..done {
      by_key.get(keys[at]) is some(merged)
        and every id in all[at].made_for { merged.made_for.has(id) }
    })
    and every key, merged in by_key {
      merged.made_for.is_empty()
        or any at in 0..done { keys[at] == key and not all[at].made_for.is_empty() }
    }
}
