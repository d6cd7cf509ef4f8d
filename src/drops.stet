// Picks the lines of the rules to drop.
import ./trial { Trial, dropping_loses_nothing }

// It has counts and not the pages, since hundreds of lines may each bring back the whole site.
pub data Drop { line: Size, brings_back: Size, unblocks: Size }

spec fn is_better(one: Drop, other: Drop) -> Bool {
  if one.brings_back != other.brings_back { return one.brings_back > other.brings_back }
  if one.unblocks != other.unblocks { return one.unblocks < other.unblocks }
  one.line < other.line
}

pub spec fn has_every_line(trial: Trial, drops: [Drop]) -> Bool {
  every line in trial.blockers.droppable {
    any drop in drops { drop.line == line }
  }
}

// What each line that can be dropped would do alone, best first.
pub fn ranked(trial: Trial) -> List<Drop> {
  claim result.size == trial.blockers.droppable.size and has_every_line(trial, result)
  claim every drop in result {
    drop.brings_back == trial.brought_back([drop.line]).size
      and drop.unblocks == trial.unblocked([drop.line]).size
  }

  // **The line that brings back most is first.** Ties go to the one that unblocks fewest, and then
  // to the earlier line.
  claim every at in 0..result.size {
    every earlier in 0..at { not is_better(result[at], result[earlier]) }
  }

  var drops = trial.blockers.droppable.map(line => Drop {
    line,
    brings_back: trial.brought_back([line]).size,
    unblocks: trial.unblocked([line]).size,
  })

  drops.sort_by(drop => (-drop.brings_back, drop.unblocks, drop.line))
  drops
}

// Whether these lines bring back every page that dropping them all would.
pub spec fn is_enough(trial: Trial, dropped: [Size]) -> Bool {
  every page in 0..trial.map.names.size {
    if trial.comes_back(page, trial.blockers.droppable) { trial.reaches(page, dropped) }
  }
}

// Whether no part of `dropped` is enough without this line.
pub spec fn is_needed(trial: Trial, dropped: [Size], line: Size) -> Bool {
  every fewer: List<Size> {
    if every each in fewer { each != line and dropped.has(each) } { not is_enough(trial, fewer) }
  }
}

// Lines that together bring back every stranded page that has a route, in file order. None of them
// can be spared, but a different set may be smaller.
pub fn full_set(trial: Trial, best_first: [Drop]) -> List<Size> {
  proved require has_every_line(trial, best_first)
  claim every line in result { trial.blockers.droppable.has(line) }

  // **The set brings back all that can come back, with no line to spare.**
  claim is_enough(trial, result)
  claim every line in result { is_needed(trial, result, line) }

  var dropped = copy trial.blockers.droppable
  wanted = trial.brought_back(dropped)
  for at, drop in reverse best_first {
    // The set stays enough, and a line that was needed in a larger set is still needed.
    invariant is_enough(trial, dropped)
    invariant every done in best_first[at..] {
      if dropped.has(done.line) { is_needed(trial, dropped, done.line) }
    }

    fewer = dropped.filter(line => line != drop.line)
    if trial.reaches_all(wanted, fewer) {
      dropped = fewer
    } else {
      proof line_is_needed(trial, dropped, drop.line, fewer)
    }
  }

  dropped
}

proof fn line_is_needed(trial: Trial, dropped: [Size], line: Size, others: [Size]) {
  require every each in dropped { each == line or others.has(each) }
  require not is_enough(trial, others)
  claim is_needed(trial, dropped, line)

  prove every fewer: List<Size> {
    if every each in fewer { each != line and dropped.has(each) } { not is_enough(trial, fewer) }
  } by {
    dropping_loses_nothing(trial, fewer, others)
  }
}
