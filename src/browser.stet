// A web page can have its visitor's browser send to any port, with lines of the page's choice. The
// listener's guard against that also shuts out requests such as "SUBSCRIBE gateway HTTP/2", so this
// one takes its place.
import server/listener
import ./protocol { max_line_size }

// Returns whether a new connection begins as TLS, STUN or HTTP does. It consumes no input.
pub fn has_connected(edit connection: listener.Connection) -> Bool {
  if connection.peek(1)[0] is 0x16 | 0 | 1 { return true }

  end = wait_for_line(edit connection, 0) else return false
  line = connection.buffered()[..end].utf8_lossy()
  [method, target, version] = line.words().list() else return false
  if not version.starts_with("HTTP/") { return false }
  if not protocol.is_command(method) { return true }

  // A page may get to choose the method, but a path and a Host header always follow. After any
  // other command, a header that arrives later ends the connection, since it isn't a command.
  if not target.starts_with("/") { return false }
  if protocol.has_text(line) { _ = wait_for_line(edit connection, end + 1) }
  connection.buffered()[end + 1..].first_items(5).equals_no_case_ascii("Host:")
}

// Returns where the line that begins at `start` ends, or none if it's longer than a request's.
fn wait_for_line(edit connection: listener.Connection, start: Size) -> Size? {
  loop {
    if connection.buffered()[start..].find('\n') is some(size) { return start + size }
    if connection.buffered_size() - start > max_line_size + "\r".size { return none }
    connection.fill_buffer()
  }
}
