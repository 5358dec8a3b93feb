// The band plan, which says where a block may start and end, and how a pair is laid out.
import json { Json }
import sql { Row }

// Radio spectrum ends at 3,000 GHz.
pub type Hertz = Int where 0 <= it <= 3_000_000_000_000
pub type Width = Hertz where it > 0

// `duplex_gap_hz` is how far a downlink's edges are above the same edges of its uplink.
pub data Plan { origin_hz: Hertz, step_hz: Width, duplex_gap_hz: Width }
pub Plan is Json
pub Plan is Row
