// Asks Python's urllib.robotparser what a crawler may fetch. robot_parser.py answers the port.
import glue

pub port RobotParser {
  // Gives an answer for each address, which is a path with an optional query.
  can_fetch(lines: [Text], crawler: Str, addresses: [Text]) readonly -> List<Bool>
    fails glue.LibraryError
}
