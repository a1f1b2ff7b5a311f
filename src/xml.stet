// Parses XML with Go's encoding/xml. xml.go answers the port.

pub data Attribute { name: Text, value: Text }

// An element's name has no prefix, and an attribute's begins with its namespace if it has one.
// XML's own attributes, such as xmlns, xml:lang and xsi:schemaLocation, are left out.
pub data Element {
  name: Text,
  line: Int,
  attributes: List<Attribute>,
  text: Text,  // all the text that's directly inside it, without the space around it
  children: List<Element>,
}

pub data Malformed { line: Int, message: Text }

pub port Xml {
  // Returns the root of a UTF-8 document. The root is at depth 1.
  parse(document: [u8], max_depth: Int) readonly -> Element fails Malformed

  // Reads only as far as the root's name. It's none if `parse` would fail before that.
  root_name(document: [u8]) readonly -> Text?
}

pub fn Element.attribute(self, name: Str) -> Str? {
  for attribute in @attributes {
    if attribute.name == name { return attribute.value }
  }

  none
}

// Returns the child of that name, and refuses a second.
pub fn only_child(parent: Element, name: Str) -> read Element? {
  at = try parent.children.find_where(child => child.name == name)
  if parent.children[at + 1..].first_where(child => child.name == name) is some(second) {
    fail malformed(second, "<{parent.name}> has more than one <{name}>")
  }

  parent.children[at]
}

pub fn required_child(parent: Element, name: Str) -> read Element {
  only_child(parent, name) else fail lacks(parent, name)
}

pub fn lacks(parent: Element, child: Str) -> Malformed {
  malformed(parent, "<{parent.name}> needs <{child}>")
}

pub fn lacks_attribute(element: Element, name: Str) -> Malformed {
  malformed(element, "<{element.name}> needs the attribute {name}")
}

pub fn malformed(element: Element, take message: Text) -> Malformed {
  Malformed { line: element.line, message }
}
