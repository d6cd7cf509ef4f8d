// Picks the lines of the rules to drop.
import ./trial { Trial }

// It has counts and not the pages, since hundreds of lines may each bring back the whole site.
pub data Drop { line: Size, brings_back: Size, unblocks: Size }

// What each line that can be dropped would do alone, best first.
pub fn ranked(trial: Trial) -> List<Drop> {
  var drops = trial.blockers.droppable.map(line => Drop {
    line,
    brings_back: trial.brought_back([line]).size,
    unblocks: trial.unblocked([line]).size,
  })

  drops.sort_by(drop => (-drop.brings_back, drop.unblocks, drop.line))
  drops
}

// Lines that together bring back every stranded page that has a route, in file order. None of them
// can be spared, but a different set may be smaller.
pub fn full_set(trial: Trial, best_first: [Drop]) -> List<Size> {
  var dropped = copy trial.blockers.droppable
  wanted = trial.brought_back(dropped)
  for drop in reverse best_first {
    fewer = dropped.filter(line => line != drop.line)
    if trial.brought_back(fewer) == wanted { dropped = fewer }
  }

  dropped
}
