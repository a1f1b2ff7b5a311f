// Short ways for tests to write our own XML.
import ./equipment { Kind }

// Unless it's given other entries, the station has had the same equipment since 2000. A tenth of a
// degree of latitude is 11 km. The antennas start at line 4, one to a line, and the corrections
// start five lines after the last antenna.
pub fn own_log(
  station: Str,
  latitude: Str = "36.0",
  antennas: [Text] = [entry(:antenna, "a1", "OLD")],
  receivers: [Text] = [entry(:receiver, "r1", "RX")],
  mounts: [Text] = [entry(:mount, "m1", "PILLAR")],
  corrections: [Text] = [],
) -> Text {
  """
    <stationLog station="{station}" utcOffset="+09:00">
    <position latitude="{latitude}" longitude="140.25"/>
    <antennas>
    {antennas.join("\n")}
    </antennas>
    <receivers>{receivers.join("")}</receivers>
    <mounts>{mounts.join("")}</mounts>
    <corrections>
    {corrections.join("\n")}
    </corrections></stationLog>
    """
}

pub fn entry(
  kind: Kind,
  id: Str,
  model: Str,
  installed: Str = "2000-01-01T12:00",
  removed: Str? = none,
  more: Str = "",
) -> Text {
  removal = removed.map(time => "<removed>{time}</removed>") else ""
  "<{kind} id='{id}'><model>{model}</model>{more}<installed>{installed}</installed>{removal}</{kind}>"
}

// Returns two antennas, of which NEW replaced OLD at that time.
pub fn swapped(time: Str) -> List<Text> {
  [entry(:antenna, "a1", "OLD", removed: time), entry(:antenna, "a2", "NEW", time)]
}

pub fn correction(issued: Str, content: Str) -> Text {
  "<correction issued='{issued}'>{content}</correction>"
}
