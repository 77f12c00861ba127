// Finds the full paths in a variable's value, which may be a list of paths and URLs between colons.
import ./paths

pub data Span { start: Int, end: Int }

// What lies between two colons. A URL has colons of its own, so it takes several parts.
type Part { text: Str, start: Int, form: Form }

type Form =
  | full_path   // /app/lib
  | local_url   // ///app/db?timeout=5, after file:
  | remote_url  // //app/v1, after http:
  | more_host   // 8000/v1, after http://app:
  | inner_url   // ///app, after http://proxy/file:
  | other       // lib, or a scheme

// What a colon comes after.
type Context =
  | list
  | host  // a URL's user, host or port
  | tail  // the path on a host, or what follows any URL's ? or #

const scheme_bytes =
  ascii_set_where(byte => byte.is_letter() or byte.is_digit() or "+-._".has(byte))

const path_ends = ascii_set("?#")
const host_ends = ascii_set("/?#")

// In order.
pub fn full_paths(value: Str) -> List<Span> { parts_of(value).filter_map(part => part.path()) }

fn parts_of(value: Str) -> List<Part> {
  var parts = List<Part>()
  for text in value.split(':') {
    part = if parts.last() is some(previous) {
      Part { text, start: previous.end() + 1, form: previous.form_of_next(text) }
    } else {
      Part {
        text,
        start: 0,
        form: if is_host_and_port(value) { :remote_url } else { in_list(text) },
      }
    }

    parts.push(part)
  }

  parts
}

fn Part.end(self) -> Int { @start + @text.size }

// A URL's path begins at the last of the slashes that follow the scheme.
fn Part.path(self) -> Span? {
  match @form {
    :full_path => Span { start: @start, end: @end() }
    :local_url => Span {
      start: @start + @text.skip(0, "/") - 1,
      end: @start + (@text.find_in(path_ends) else @text.size),
    }
    :remote_url | :more_host | :inner_url | :other => none
  }
}

fn Part.form_of_next(self, next: Str) -> Form {
  slashes = next.skip(0, "/")
  context = @context_after()
  if slashes >= 2 and begins_url(@text, context) {
    return if slashes == 2 { :remote_url } else { :local_url }
  }

  match context {
    // A full path after a port is the list's next item, but after a host's name it's on that host.
    :host => if slashes > 0 and is_port(@text) { :full_path } else { :more_host }
    :tail => if slashes >= 2 { :inner_url } else { in_list(next) }
    :list => in_list(next)
  }
}

fn in_list(text: Str) -> Form {
  if paths.is_full(text) { :full_path } else { :other }
}

fn Part.context_after(self) -> Context {
  if @text.has(' ') { return :list }  // A space ends any URL.
  match @form {
    :full_path | :other => :list
    :local_url => if @text.find_in(path_ends) is none { :list } else { :tail }
    :remote_url => context_after_host(@text[2..])
    :more_host => context_after_host(@text)
    :inner_url => :tail
  }
}

// Whether this ends with a URL's scheme, given that :// follows it. Other text may come first, as
// in -Dapi=http, unless it makes the name part of a path or of another URL.
fn begins_url(before: Str, context: Context) -> Bool {
  start = before.bytes.find_last_where(byte => not scheme_bytes.has(byte)).map(at => at + 1) else 0
  before.bytes[start..].any(byte => byte.is_letter())
    and (start == 0 or (context is :list and before[start - 1] != '/'))
}

fn context_after_host(part: Str) -> Context {
  if part.find_in(host_ends) is none { :host } else { :tail }
}

fn is_port(part: Str) -> Bool {
  not part.is_empty() and part.bytes.all(byte => byte.is_digit())
}

// As in //app:8000, which is also how Bazel names a test: //app:test.
fn is_host_and_port(value: Str) -> Bool {
  (host, some(port)) = (value.strip_prefix("//") else return false).cut(':') else return false
  not host.has('/') and port.get(0) is some(byte) and (byte.is_letter() or byte.is_digit())
}

// Where the path begins that follows a word's first =/, unless that's in a URL.
pub fn path_after_equals(word: Str) -> Int? {
  var is_in_url = false
  for at, byte in word.bytes {
    if byte == ' ' { is_in_url = false }
    if word.bytes[at..].starts_with("://") { is_in_url = true }
    if word.bytes[at..].starts_with("=/") and not is_in_url { return at + 1 }
  }

  none
}
