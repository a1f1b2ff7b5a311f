// Reads a log's file, whose root says which of the two forms it's in.
import ./geodesy_ml
import ./own_xml
import ./station_log { StationLog }
import ./xml { Xml, malformed }

// `file` is the name by which reports refer to this log.
pub fn parse(file: Str, document: [u8]) -> StationLog {
  // The root is looked at first, since each form has its own limit on depth.
  if Xml.root_name(document) == "GeodesyML" {
    return geodesy_ml.read_log(file, Xml.parse(document, geodesy_ml.max_depth))
  }

  root = Xml.parse(document, own_xml.max_depth)
  if root.name != "stationLog" {
    fail malformed(root, "expected <stationLog> or <GeodesyML>, not <{root.name}>")
  }

  own_xml.read_log(file, root)
}
