// Splits a saved form into its parts, with Go's mime/multipart. splitter.go answers the port.
import glue

// `name` is empty if the part isn't a named form field, and `file_name` if it isn't an attachment.
// `encoding` is its Content-Transfer-Encoding, unless it has none or Go has undone it.
pub data Part { name: List<u8>, file_name: List<u8>, encoding: List<u8>, content: List<u8> }

pub port Splitter {
  // Returns the boundary from the value of a multipart/form-data Content-Type.
  boundary(content_type: [u8]) readonly -> List<u8> fails glue.LibraryError

  // Returns the first `part_count` parts, with the first `part_bytes` bytes of each.
  split(body: [u8], boundary: [u8], part_count: Int, part_bytes: Int) readonly -> List<Part>
    fails glue.LibraryError
}
