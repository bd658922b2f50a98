part of report

spec fn Entry.is_among(self, profile: Profile, stretches: [Stretch]) -> Bool {
  is_allowed(@profile.samples, @profile.limits, @span)
    and @at < stretches.size
    and (@is_part or (@profile == profile and @span == stretches[@at]))
}

// Whether the entries have the stretch at position `at` on this row, and its parts below it.
spec fn lists_stretch(entries: [Entry], row: Int, at: Int, parts: [Parts]) -> Bool {
  0 <= row < entries.size
    and entries[row].at == at
    and not entries[row].is_part
    and if parts.get(at) is some(own) {
      row + own.shown().size < entries.size and every rank, part in own.shown() {
        entry = entries[row + 1 + rank]
        entry.is_part and entry.profile == own.profile and entry.span == part
      }
    }
}

spec fn Entry.is_shown_by(self, cells: [Text], grade_places: GradePlaces?) -> Bool {
  (samples, cutoff) = (@profile.samples, @profile.limits.cutoff)
  if @is_part {
    is_part_row_of(cells, samples, cutoff, @span, grade_places)
  } else {
    is_row_of(cells, samples, cutoff, @span, grade_places)
  }
}
