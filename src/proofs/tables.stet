part of tables

spec fn can_measure(entries: [Entry]) -> Bool {
  every entry in entries {
    is_allowed(entry.profile.samples, entry.profile.limits, entry.span)
  }
}

// Whether the entries have the stretch at position `at` on its row, and its parts below it.
spec fn lists_stretch(
  entries: [Entry],
  profile: Profile,
  stretch: Stretch,
  parts: [Parts],
  at: Size,
) -> Bool {
  row = rows_above(parts, at)
  0 <= row < entries.size
    and entries[row] == Entry { profile, span: stretch, is_part: false }
    and if parts.get(at) is some(own) {
      row + own.shown().size < entries.size and every rank, part in own.shown() {
        entries[row + 1 + rank] == Entry { profile: own.profile, span: part, is_part: true }
      }
    }
}

spec fn Choice.is_among(self, found: [Difference]) -> Bool {
  found.has(@difference) and @rank < @difference.best.size + @difference.greedy.size
}

// Whether the choices have each stretch of the difference at position `at` on its row.
spec fn lists_difference(choices: [Choice], found: [Difference], at: Size) -> Bool {
  require at < found.size

  every rank in 0..found[at].best.size + found[at].greedy.size {
    row = rows_for(found[..at]) + rank
    0 <= row < choices.size and choices[row] == Choice { difference: found[at], rank }
  }
}
