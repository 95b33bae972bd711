part of history

// Lemmas about a track that agrees with the stream.

proof fn track_forgets(track: Track, after: Track, stream: [Layer?], top: Layer, start: Size) {
  spec dropped = Int(track.items().first() == start)

  require start < stream.size, is_track_of(track, stream, top, start)
  require after.items() == track.items()[dropped..], after.forgotten == track.forgotten + dropped

  claim is_track_of(after, stream, top, start + 1)
}

proof fn track_grows(
  track: Track,
  after: Track,
  stream: [Layer?],
  layer: Layer?,
  top: Layer,
  start: Size,
) {
  spec longer = stream + [layer]

  require start <= stream.size, is_track_of(track, stream, top, start)
  require after.forgotten == track.forgotten
  require if is_numbered(longer, top, stream.size) {
    after.items() == track.items() + [stream.size]
  } else {
    after.items() == track.items()
  }

  claim is_track_of(after, longer, top, start)
}

// `count` is how many of the track's positions come before this one.
proof fn track_ranks(
  track: Track,
  stream: [Layer?],
  top: Layer,
  start: Int,
  position: Int,
  count: Int,
) {
  spec at = count - track.forgotten

  require is_track_of(track, stream, top, start), start <= position <= stream.size
  require 0 <= at <= track.items().size
  require at == 0 or track.items()[at - 1] < position
  require at == track.items().size or track.items()[at] >= position

  claim count == rank(stream, top, position)
}

// `at` is how many of the kept packets of sound come before this position.
proof fn sound_counts(history: History, position: Int, at: Int) {
  spec sound = history.sound.items()

  require 0 <= at <= sound.size
  require at == 0 or sound[at - 1] < position
  require at == sound.size or sound[at] >= position
  decreases history.end - position

  claim history.kept_sound(position) == sound.size - at

  if position < history.end {
    sound_counts(history, position + 1, at + Int(at < sound.size and sound[at] == position))
  }
}
