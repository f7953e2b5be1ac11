// Reads a client's lines.
import net
import streams
import server/listener

pub const max_line_size = 1024

// Returns the next line, and false if the client closed its sending side before the newline.
pub fn next_line(edit connection: listener.Connection) -> (Text, Bool) {
  line = connection.read_line(max_line_size) catch :closed {
    rest = connection.read_some(max_line_size + 1)  // This fails too if there's no such line.
    if rest.size > max_line_size { fail listener.EndReason.too_long }
    return (rest.utf8_lossy(), false)
  }

  (line.utf8_lossy(), true)
}

// This is for a socket that the listener had no room for. It skips blank lines, and returns an
// empty text if the client sent nothing else.
pub fn first_line(socket: net.Conn) -> Text {
  var lines = streams.LineReader.new_fail_fast(max_line_size)
  while socket.next_line(edit lines, allow_unfinished_line: true) {
    line = lines.line().utf8_lossy()
    if not line.is_blank() { return line }
  }

  ""
}
