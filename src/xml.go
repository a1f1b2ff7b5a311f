// The Go side of xml.stet.
//
// This reads tokens and doesn't call Unmarshal, which skips unknown elements and keeps only the
// last of a repeated one. In a log, either would lose a record without a word.
package main

import (
	"bytes"
	"encoding/xml"
	"errors"
	"fmt"
	"io"
	"strings"
)

func Parse(document []byte, maxDepth Int) (Element, error) {
	decoder := newDecoder(document)
	root, err := readRoot(decoder, maxDepth)
	if err != nil {
		return Element{}, Malformed{Line: line(decoder), Message: describe(err)}
	}
	return root, nil
}

func RootName(document []byte) *string {
	decoder := newDecoder(document)
	for {
		token, err := decoder.Token()
		if err != nil {
			return nil
		}
		if start, isStart := token.(xml.StartElement); isStart {
			return &start.Name.Local
		}
	}
}

func newDecoder(document []byte) *xml.Decoder {
	decoder := xml.NewDecoder(bytes.NewReader(bytes.TrimPrefix(document, []byte("\ufeff"))))
	decoder.CharsetReader = func(string, io.Reader) (io.Reader, error) { return nil, errNotUTF8 }
	return decoder
}

var errNotUTF8 = errors.New("only UTF-8 is read, so convert the file and its declaration")

func line(decoder *xml.Decoder) Int {
	number, _ := decoder.InputPos()
	return number
}

func describe(err error) string {
	if errors.Is(err, errNotUTF8) {
		return errNotUTF8.Error()
	}
	message := err.Error()
	var syntax *xml.SyntaxError
	if errors.As(err, &syntax) {
		message = syntax.Msg
	}
	// A message may quote the document's bytes, and Stet's text has to be UTF-8.
	return strings.ToValidUTF8(message, "\ufffd")
}

// The decoder accepts any number of roots, and text between them, so this checks for both.
func readRoot(decoder *xml.Decoder, maxDepth Int) (Element, error) {
	var document Element
	if err := readContent(decoder, &document, maxDepth); err != nil {
		return Element{}, err
	}
	if len(document.Children) != 1 || document.Text != "" {
		return Element{}, errors.New("expected one root element, and no text outside it")
	}
	return document.Children[0], nil
}

// Reads parent's text and children, up to its end tag or the end of the document. The decoder
// fails if an element is still open there.
func readContent(decoder *xml.Decoder, parent *Element, depthLeft Int) error {
	var text strings.Builder
	for {
		startLine := line(decoder)
		token, err := decoder.Token()
		if _, isEnd := token.(xml.EndElement); isEnd || err == io.EOF {
			parent.Text = strings.TrimSpace(text.String())
			return nil
		}
		if err != nil {
			return err
		}

		switch token := token.(type) {
		case xml.CharData:
			text.Write(token)
		case xml.Directive:
			// The decoder takes any <!...> for a directive, wherever it is.
			isBeforeRoot := parent.Name == "" && len(parent.Children) == 0
			if !isBeforeRoot || !bytes.HasPrefix(token, []byte("DOCTYPE")) {
				return errors.New("expected a comment or CDATA after <!")
			}
		case xml.StartElement:
			if depthLeft == 0 {
				return fmt.Errorf("<%s> is nested too deeply", token.Name.Local)
			}
			child := Element{Name: token.Name.Local, Line: startLine}
			if child.Attributes, err = attributes(token); err != nil {
				return err
			}
			if err := readContent(decoder, &child, depthLeft-1); err != nil {
				return err
			}
			parent.Children = append(parent.Children, child)
		}
	}
}

// Attributes in these namespaces describe the document, and say nothing about a station.
var isAboutXML = map[string]bool{
	"xmlns":                                true,
	"http://www.w3.org/XML/1998/namespace": true,
	"http://www.w3.org/2001/XMLSchema-instance": true,
}

func attributes(start xml.StartElement) ([]Attribute, error) {
	var kept []Attribute
	seen := map[string]bool{}
	for _, attribute := range start.Attr {
		name, space := attribute.Name.Local, attribute.Name.Space
		if space != "" {
			name = space + ":" + name
		}
		if name == "xmlns" || isAboutXML[space] {
			continue
		}
		if seen[name] {
			return nil, fmt.Errorf("the attribute %s is repeated", name)
		}
		seen[name] = true
		kept = append(kept, Attribute{Name: name, Value: strings.TrimSpace(attribute.Value)})
	}
	return kept, nil
}
