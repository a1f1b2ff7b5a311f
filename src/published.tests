// Short ways for tests to write GeodesyML.

pub const pillar = "<geo:monumentDescription>PILLAR</geo:monumentDescription>"
  + "<geo:heightOfTheMonument>5.0</geo:heightOfTheMonument>"
  + "<geo:dateInstalled>2001-04-02T10:00:00Z</geo:dateInstalled>"

// The monument is on line 4, and the entries start at line 6.
pub fn edition(
  prepared: Str,
  entries: [Text],
  monument: Str = pillar,
  pos: Str = "36.1 140.09 67.3",
  station: Str = "HILL",
) -> Text {
  point = tag("geodeticPosition", "<gml:Point><gml:pos>{pos}</gml:pos></gml:Point>")
  """
    <geo:GeodesyML xmlns:geo="urn:xml-gov-au:icsm:egeodesy:0.5" xmlns:gml="http://www.opengis.net/gml/3.2">
    <geo:siteLog gml:id="log">
    {tag("formInformation", tag("FormInformation", tag("datePrepared", prepared)))}
    {tag("siteIdentification", tag("SiteIdentification", tag("fourCharacterID", station) + monument))}
    {tag("siteLocation", tag("SiteLocation", tag("approximatePositionITRF", point)))}
    {entries.join("\n")}
    </geo:siteLog>
    </geo:GeodesyML>
    """
}

pub fn tag(name: Str, content: Str) -> Text { "<geo:{name}>{content}</geo:{name}>" }

const opening = "2001-04-02T10:00:00Z"

pub fn antenna(
  id: Str,
  model: Str,
  installed: Str = opening,
  removed: Str = "",
  more: Str = "",
) -> Text {
  entry("Antenna", id, tag("igsModelCode", model) + more + dates(installed, removed))
}

pub fn receiver(id: Str, model: Str, installed: Str = opening, removed: Str = "") -> Text {
  entry("Receiver", id, tag("igsModelCode", model) + dates(installed, removed))
}

fn dates(installed: Str, removed: Str) -> Text {
  tag("dateInstalled", installed) + tag("dateRemoved", removed)
}

fn entry(kind: Str, id: Str, content: Str) -> Text {
  tag("gnss{kind}", "<geo:Gnss{kind} gml:id='{id}'>{content}</geo:Gnss{kind}>")
}
