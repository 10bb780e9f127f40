// What stays the same for a whole run.
import zone { Zone }
import ./audience { Audience }
import ./roster { Roster }
import ./tables { TableFiles }

pub data Setup { roster: Roster, tables: TableFiles, state: Path, local: Zone, audience: Audience }
