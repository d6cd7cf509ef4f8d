// Asks Python's urllib.robotparser what a crawler may fetch. robot_parser.py answers the port.
import glue
import ./blockers { Blockers }

pub port RobotParser {
  // Gives an answer for each address, which is a path with an optional query.
  can_fetch(lines: [Text], crawler: Str, addresses: [Text]) readonly -> List<Bool>
    fails glue.LibraryError

  // Says which lines have to be dropped for the parser to allow each address.
  find_blockers(lines: [Text], crawler: Str, addresses: [Text]) readonly -> Blockers
    fails glue.LibraryError
}
