// A web page can have its visitor's browser send to any port, with lines of the page's choice. The
// listener's guard against that also shuts out requests such as "SUBSCRIBE gateway HTTP/2", so this
// one takes its place.
import server/listener
import ./protocol { max_line_size, max_text_size }

// The first byte that each of these protocols sends.
const tls_handshake = 0x16
const stun_request = 0x00
const stun_response = 0x01

// Returns whether a new connection begins as TLS, STUN or HTTP does. It consumes no input.
pub fn has_connected(edit connection: listener.Connection) -> Bool {
  first_byte = connection.peek(1)[0]
  if first_byte == tls_handshake or first_byte == stun_request or first_byte == stun_response {
    return true
  }

  end = wait_for_line(edit connection, 0, max_line_size + "\r".size) else return false
  line = connection.buffered()[..end].utf8_lossy()
  [method, target, version] = line.words().list() else return false
  if not version.starts_with("HTTP/") { return false }
  if not protocol.is_command(method) { return true }

  // A page may get to choose the method, but a path and headers always follow. Those end the
  // connection, since they aren't commands, unless they'd be read as a passage's text.
  protocol.has_text(line) and target.starts_with("/") and has_host_header(edit connection, end + 1)
}

fn has_host_header(edit connection: listener.Connection, headers_start: Size) -> Bool {
  var start = headers_start
  loop {
    // A text this long would close the connection too, even without its CRs.
    end = wait_for_line(edit connection, start, headers_start + 2 * max_text_size) else return true
    (name, value) = connection.buffered()[start..end].cut(':')
    if value is none { return false }
    if name.equals_no_case_ascii("Host") { return true }
    start = end + 1
  }
}

// Returns where the line that begins at `start` ends, or none if more than `limit` bytes of input
// have arrived without that.
fn wait_for_line(edit connection: listener.Connection, start: Size, limit: Int) -> Size? {
  loop {
    if connection.buffered()[start..].find('\n') is some(size) { return start + size }
    if connection.buffered_size() > limit { return none }
    connection.fill_buffer()
  }
}
