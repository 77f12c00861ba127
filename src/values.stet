// Finds the full paths in a variable's value, which may be a list of paths and URLs between colons.

pub data Span { start: Int, end: Int }

// What a colon comes after. A URL may have colons of its own.
type Context =
  | list
  | host  // a URL's user, host or port
  | tail  // the path on a host, or what follows any URL's ? or #

const scheme_bytes =
  ascii_set_where(byte => byte.is_letter() or byte.is_digit() or "+-._".has(byte))

const path_ends = ascii_set("?#")
const host_ends = ascii_set("/?#")

// In order. A path in a URL begins at the last of the slashes that follow the scheme.
pub fn full_paths(value: Str) -> List<Span> {
  var spans = List<Span>(), context = Context.list, previous = "", start = 0
  for part in value.split(':') {
    slashes = part.skip(0, "/")
    is_url = slashes >= 2 and begins_url(previous, context)
    if is_url and slashes > 2 {
      query = part.find_in(path_ends)
      spans.push(Span { start: start + slashes - 1, end: start + (query else part.size) })
      context = if query is none { :list } else { :tail }
    } else if is_url or (start == 0 and is_host_and_port(value)) {
      context = context_after_host(part[2..])
    } else if context is :host and not (slashes > 0 and is_port(previous)) {
      context = context_after_host(part)
    } else if context is not :tail or slashes < 2 {
      if slashes > 0 { spans.push(Span { start, end: start + part.size }) }
      context = :list
    }

    if part.has(' ') { context = :list }
    previous = part
    start += part.size + 1
  }

  spans
}

// Whether this ends with a URL's scheme, given that :// follows it. Other text may come first, as
// in -Dapi=http, unless it makes the name part of a path or of another URL.
fn begins_url(before: Str, context: Context) -> Bool {
  start = before.bytes.find_last_where(byte => not scheme_bytes.has(byte)).map(at => at + 1) else 0
  before.bytes[start..].any(byte => byte.is_letter())
    and (start == 0 or (context is :list and before[start - 1] != '/'))
}

fn context_after_host(part: Str) -> Context {
  if part.find_in(host_ends) is none { :host } else { :tail }
}

fn is_port(part: Str) -> Bool {
  not part.is_empty() and part.bytes.all(byte => byte.is_digit())
}

// As in //app:8000, which is also how Bazel names a test: //app:test.
fn is_host_and_port(value: Str) -> Bool {
  (host, some(port)) = (value.strip_prefix("//") else return false).cut(':') else return false
  not host.has('/') and port.get(0) is some(byte) and (byte.is_letter() or byte.is_digit())
}

// Where the path begins that follows a word's first =/, unless that's in a URL.
pub fn path_after_equals(word: Str) -> Int? {
  var is_in_url = false
  for at, byte in word.bytes {
    if byte == ' ' { is_in_url = false }
    if word.bytes[at..].starts_with("://") { is_in_url = true }
    if word.bytes[at..].starts_with("=/") and not is_in_url { return at + 1 }
  }

  none
}
