// The dancers' steps are the same after the band is added and the cues are sorted.
part of soundtrack

// No two of a dancer's steps share a beat, so they have only one sorted order.
proof fn sorting_keeps_feet(all: [Cue], sorted: [Cue], score: Score, dancer: Dancer) {
  require is_permutation(all, sorted) and sorted.sorted((a, b) => a.beat < b.beat)
  require sounds_out(feet_heard(all, dancer), score) or feet_heard(all, dancer).is_empty()
  claim identical(feet_heard(sorted, dancer), feet_heard(all, dancer))

  permutation_sorted(feet_heard(sorted, dancer), feet_heard(all, dancer), (a, b) => a.beat < b.beat)
}

proof fn band_adds_no_feet(danced: [Cue], all: [Cue]) {
  require danced.size <= all.size and identical(all[..danced.size], danced)
  require every at in danced.size..all.size { not is_footfall(all[at]) }
  claim every dancer: Dancer {
    identical(feet_heard(all, dancer), feet_heard(danced, dancer))
  }
}
