import ./refusals { damaged, why_refused }

const sample = """
  <?xml version="1.0" encoding="UTF-8"?>
  <!DOCTYPE log><!-- a comment -->
  <g:log xmlns:g="urn:g" xmlns="urn:d" g:id="other" id=" 7 ">
    <name xmlns:s="http://www.w3.org/2001/XMLSchema-instance" s:nil="false"
      xml:lang="ja">\u{3000}つくば &amp; <![CDATA[<2>]]> </name>
  </g:log>
  """

test "a document is read as a tree, with or without a byte-order mark" {
  root = Xml.parse(each("", "\u{feff}") + sample, 2)
  name = Element { name: "name", line: 4, attributes: [], text: "つくば & <2>", children: [] }
  attributes: List<Attribute> = [
    Attribute { name: "urn:g:id", value: "other" },
    Attribute { name: "id", value: "7" },
  ]
  expect root == Element { name: "log", line: 3, attributes, text: "", children: [name] }
  expect root.attribute("id") == "7" and root.attribute("name") is none
}

test "the root's name is found without reading the rest" {
  expect Xml.root_name(each("", "\u{feff}") + sample) == "log"
  expect Xml.root_name("<g:a><b></c>") == "a"
  expect Xml.root_name(each("", "text", "<!-- <a/> -->", "<a")) is none
}

fn refusal(document: Str) -> Text { why_refused(() => Xml.parse(document, 2)) }

test refusal {
  ""                    => "1: expected one root element, and no text outside it"
  "<a/><a/>"            => "1: expected one root element, and no text outside it"
  "<a/>b"               => "1: expected one root element, and no text outside it"
  "<a>\n<b>"            => "2: unexpected EOF"
  "<a/></a>"            => "1: unexpected end element </a>"
  "<a>\n\n</b>"         => "3: element <a> closed by </b>"
  "<!b><a/>"            => "1: expected a comment or CDATA after <!"
  "<a><!DOCTYPE a></a>" => "1: expected a comment or CDATA after <!"
  "<a b='1' b='2'/>"    => "1: the attribute b is repeated"
  "<a><b><c/></b></a>"  => "1: <c> is nested too deeply"
  "<!DOCTYPE a [<!ENTITY e SYSTEM 'secret'>]><a>&e;</a>" => "1: invalid character entity &e;"
  "<?xml version='1.0' encoding='Shift_JIS'?><a/>" =>
    "1: only UTF-8 is read, so convert the file and its declaration"
}

test "a damaged document is read or refused, and never crashes Go" (position: u16, byte: u8) {
  document = damaged(sample, position, byte)
  name = Xml.root_name(document)
  root = Xml.parse(document, 2) catch e {
    expect e.line >= 1
    return
  }

  expect root.line >= 1 and name == root.name
}
