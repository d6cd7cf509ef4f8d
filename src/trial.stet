// Tries the rules with some of their lines dropped.
import ./blockers { Blockers }
import ./link_map { LinkMap }

// `blockers` are for the lines in `rules`, and the map's addresses.
pub type Trial {
  pub readonly rules: List<Text>,
  pub readonly map: LinkMap,
  pub readonly blockers: Blockers,
}

pub fn Trial.new(take rules: List<Text>, take map: LinkMap, take blockers: Blockers) -> Trial {
  Trial { rules, map, blockers }
}

// The lines that have to be dropped for the parser to allow these addresses, in file order.
pub fn Trial.lines_blocking(self, addresses: [Text]) -> List<Size> {
  @blockers.blocking(addresses.map(address => @map.address_number(address)))
}
