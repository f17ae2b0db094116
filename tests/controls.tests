// Compares what a terminal would do with a log before and after a scan.

import mangler { demangle_log_bytes, mangle }
import ./helpers { byte_runs, caseless }

// How much of a terminal code has been read.
type State = text | after_esc | intermediates | parameters

// Reads the bytes one at a time, as a terminal does, and shares none of the package's code.
fn terminal_codes(log: [u8]) -> List<List<u8>> {
  var codes = List<List<u8>>(), state: State = :text, start = 0
  for at, byte in log {
    if byte == 0x1b { start = at }
    is_last = byte.is_letter() or (byte.is_digit() and state != :parameters)
    if state != :text and is_last { codes.push(copy log[start..=at]) }
    state = match byte {
      0x1b => :after_esc
      '[' if state == :after_esc => :parameters
      ' '..='?' if state == :parameters => :parameters
      ' '..='/' if state != :text => :intermediates
      else => :text
    }
  }

  codes
}

test "a scan leaves every terminal code as it was" {
  parts = "\u{1b}|\u{1b}[|(|1|;|m|M|_| |g_1aE|gq_1ae|GQ_1AE|Mg_1aE".bytes.split('|')
  for log in byte_runs(parts.map(part => copy part), 4) {
    expect terminal_codes(demangle_log_bytes(log)) == terminal_codes(log)
  }
}

fn unsafe_chars(log: [u8]) -> List<Char> {
  log.utf8_lossy().char_list().filter(char => char.is_unsafe_to_print())
}

test "a scan makes no control that the log didn't have" {
  // The two halves of a control, cut at each byte, and names that could join them or stand for one.
  control = each("\u{1b}[2J", "\u{1b}(0", "\u{9b}", "\u{2028}", "\u{202e}", "\u{10fe80}").bytes
  cut = each(1..control.size)
  names = ["", "[", "2J", "®", control.utf8_lossy(), control[cut..].utf8_lossy()]
  identifiers = names.flat_map(name => [mangle(name), caseless(name)])
  parts = [copy control[..cut], copy control[cut..]] + identifiers.map(each => copy each.bytes)
  for log in byte_runs(parts, 4) {
    scanned = demangle_log_bytes(log)
    expect unsafe_chars(scanned) == unsafe_chars(log)
    expect terminal_codes(scanned) == terminal_codes(log)
  }
}
