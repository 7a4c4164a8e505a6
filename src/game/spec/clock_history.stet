// What the claims say about the clock's history. None of this runs.
part of game

// Whether a console had seen the rewind with this version, and made its stamp in the restored time.
spec fn Game.is_replay(self, version: Size, stamp: Stamp) -> Bool {
  version <= stamp.version
    and @rewinds.row(version) is some(rewind)
    and rewind.restored(version, stamp)
}
