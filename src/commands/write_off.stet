// The write-off command, and reinstate, which undoes it.
import io
import ../exits
import ../store

pub fn execute(laptops: [Text], reason: Str) -> u8 {
  store.update((edit saved) => for laptop in laptops { saved.write_offs[laptop] = reason })
  0
}

data NotWrittenOff { laptop: Text }

pub fn undo(laptops: [Text]) -> u8 {
  store.update((edit saved) => {
    for laptop in laptops {
      if not saved.write_offs.has(laptop) { fail NotWrittenOff { laptop } }
    }

    saved.write_offs.retain((laptop, _) => not laptops.has(laptop))
  }) catch NotWrittenOff(mistake) {
    return io.report(exits.bad_setup, "rotate: {mistake.laptop} isn't written off")
  }

  0
}
