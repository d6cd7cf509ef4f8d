// The lines of the rules that block each address, and what's allowed once some are dropped.

// A line is known by its position in the file. The parser obeys one group, which has `rule_count`
// Allow and Disallow lines. Its Disallow lines that have a path are `droppable`.
//
// An address is allowed once all of its blockers are dropped. Many addresses have the same ones, so
// those are in `lists`, and each address has the number of its list.
pub data Blockers {
  rule_count: Size,
  droppable: List<Size>,
  lists: List<List<Size>>,
  list_numbers: List<Size>,
}
  where every at in 1..droppable.size { droppable[at - 1] < droppable[at] },
    every list in lists {
      every line in list { droppable.has(line) }
    },
    every number in list_numbers { number < lists.size }

// Whether each address is allowed once these lines are dropped.
pub spec fn Blockers.allowed(self, dropped: [Size]) -> [Bool] {
  claim result.size == @list_numbers.size
  claim every address in 0..result.size {
    result[address] == every line in @lists[@list_numbers[address]] { dropped.has(line) }
  }

  @list_numbers.map(number => @lists[number].all(line => dropped.has(line)))
}

pub fn Blockers.answers_without(self, dropped: [Size]) -> List<Bool> {
  claim result == @allowed(dropped)

  gone = Set.of(dropped)
  is_cleared = @lists.map(list => list.all(line => gone.has(line)))
  @list_numbers.map(number => is_cleared[number])
}

pub spec fn Blockers.is_blocked_by(self, address: Size, line: Size) -> Bool {
  address < @list_numbers.size and @lists[@list_numbers[address]].has(line)
}

// The lines that have to be dropped for all of these addresses to be allowed, in file order.
pub fn Blockers.blocking(self, addresses: [Size]) -> List<Size> {
  claim every line: Size {
    result.has(line) == any address in addresses { @is_blocked_by(address, line) }
  }

  var needed = Set<Size>()
  for at, address in addresses {
    invariant every line: Size {
      needed.has(line) == any done in addresses[..at] { @is_blocked_by(done, line) }
    }

    needed.extend(@lists[@list_numbers[address]])
  }

  @droppable.filter(line => needed.has(line))
}

// Whether a bare Disallow: has to replace these lines. The parser forgets a group that has no
// rules, or joins it to the next, and the crawler would then obey another.
pub fn Blockers.empties_group(self, dropped: [Size]) -> Bool { dropped.size == @rule_count }
