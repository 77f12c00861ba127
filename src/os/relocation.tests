// Points words and values at the copy of a project at /app. The drawn ones are built from pieces
// whose copies are known.
import file_details
import io
import system { FakeDisk }

with Fs, Disk, FileInfo, FileControl = FakeDisk.new()

fn relocation() -> Relocation {
  root = io.Folder.open_to_edit("/")
  for folder in ["app/src", "me/.cache", "usr"] { root.make_folders(folder) }
  Relocation {
    project: "/app",
    project_copy: "/copy",
    spots: [
      Spot { place: "", real: "/me", fill: :nothing },
      Spot { place: ".cache", real: "/me/.cache", fill: :copies },
    ],
    home_copy: "/home",
  }
}

test "a command's word is only changed where it names the project" {
  (word, expected) = each(
    ("--root=/app/src", "--root=/copy/src"),
    ("--env=ROOT=/app", "--env=ROOT=/copy"),
    ("/app/src/run::check[../../../a=b]", "/copy/src/run::check[../../../a=b]"),
    ("--root=/apple", "--root=/apple"),
    ("//app:test", "//app:test"),
    ("a=", "a="),
    ("/", "/"),
  )

  moved = relocation()
  io.save("/app/src/run", "one")
  expect moved.word(word) == expected
}

test "a variable is only changed where a full path leads into the project" {
  (value, expected) = each(
    ("/app", "/copy"),
    ("/app/", "/copy/"),
    (":/app/src::/app2:app:/app/not//yet/:", ":/copy/src::/app2:app:/copy/not//yet/:"),
    ("/shortcut/lib", "/copy/build/lib"),
    ("/a:b/run", "/copy/src/run"),
    ("/app/build/../src", "/copy/build/../src"),
    ("/app/build/../../app2", "/app/build/../../app2"),
    ("/app/../app2", "/app/../app2"),
    ("/circle/app", "/circle/app"),
    ("--root=/app", "--root=/app"),
    ("/x/app", "/x/app"),
    ("/", "/"),
    ("", ""),
  )

  moved = relocation()
  io.save("/app/src/run", "one")
  file_details.make_symlink("/app/build", "/shortcut")
  file_details.make_symlink("/app/src", "/a:b")
  file_details.make_symlink("/circle", "/circle")
  expect moved.value(value) == expected
}

table Target | real: Str            | copied: Str {
  top        | "/app"               | "/copy"
  inner      | "/app/src/"          | "/copy/src/"
  unmade     | "/app/not//yet=a"    | "/copy/not//yet=a"
  in_home    | "/me/.cache/db"      | "/home/.cache/db"
  uncopied   | "/me/db"             | "/me/db"
  namesake   | "/apple"             | "/apple"
  climbing   | "/app/not/../../usr" | "/app/not/../../usr"
  elsewhere  | "/usr//app"          | "/usr//app"
}

table Scheme | text: Str {
  file       | "file"
  mixed      | "Git+S3.x-1"
  nested     | "jdbc:sqlite"
}

table Host         | text: Str {
  named_as_project | "app"
  with_port        | "app:8000"
  with_empty_port  | "app:"
  with_user        | "me:app@app"
  numbered         | "[::1]:80"
}

table Ending | text: Str {
  nothing    | ""
  query      | "?timeout=5"
  fragment   | "#/../../usr"
  with_path  | "?next=/app/src"
  with_url   | "?from=file:///app&to=http://app"
}

table Other | text: Str {
  empty     | ""
  relative  | "app/src"
  upward    | "../../app"
  flag      | "-I/app"
}

type Slashes = Int where 3 <= it <= 5

type Item =
  | path(Target)
  | other(Other)
  | local_url(Scheme, Slashes, Target, Ending)
  | remote_url(Scheme, Host, Target, Ending)

type Items = List<Item> where it.size <= 4

fn Item.text(self, is_copy: Bool) -> Text {
  match self {
    :path(target) => if is_copy { target.copied } else { target.real }
    :other(other) => other.text
    :local_url(scheme, slashes, target, ending) =>
      "{scheme.text}:{"/".repeat(slashes - 1)}{Item.path(target).text(is_copy)}{ending.text}"
    :remote_url(scheme, host, target, ending) =>
      "{scheme.text}://{host.text}{target.real}{ending.text}"
  }
}

test "in a word as in a variable, just the paths into what's copied are changed" (items: Items) {
  moved = relocation()
  value = items.map(item => item.text(false)).join(":")
  expected = items.map(item => item.text(true)).join(":")
  expect moved.value(value) == expected

  start = each("", "--to=", "--env=NAME=", "-Xlog:file=", "/p:Out=")
  expect moved.word(start + value) == start + expected
}

test "a URL is told from a list, even among other text" {
  (value, expected) = each(
    ("/usr/bin/curl http://app:8000", "/usr/bin/curl http://app:8000"),
    ("http://a:1,http://app:2", "http://a:1,http://app:2"),
    ("http://proxy/file:///app", "http://proxy/file:///app"),
    ("ssh://[2001:470::1]:/app", "ssh://[2001:470::1]:/app"),
    ("//app:8000/v1", "//app:8000/v1"),
    ("//app://app/src", "/copy:/copy/src"),
    ("/usr/lib://app/src", "/usr/lib:/copy/src"),
    ("http://app:8000:/app", "http://app:8000:/copy"),
    ("http://app:file:///app", "http://app:file:///copy"),
    ("unix:/app/socket", "unix:/copy/socket"),
    ("-v --db=oracle+cx_oracle:////app/db", "-v --db=oracle+cx_oracle:////copy/db"),
    ("curl http://app && PATH=bin:/app/bin", "curl http://app && PATH=bin:/copy/bin"),
    ("file:///", "file:///"),
    ("/app/not/../../usr:/usr", "/app/not/../../usr:/usr"),
    ("/usr:../../app", "/usr:../../app"),
  )

  moved = relocation()
  expect moved.value(value) == expected and moved.word(value) == expected
}

test "a = in a URL isn't an option's" {
  word = "curl http://app/?from=/app --output-dir=/app"
  expect relocation().word(word) == "curl http://app/?from=/app --output-dir=/copy"
}

test "the project's own name may have a separator in it" {
  project = each("/a:b", "/a#b", "/a=/b")
  moved = Relocation { project, project_copy: "/copy" }
  start = each("", "--to=", "file://", "--to=sqlite:///")
  expect moved.word("{start}{project}/db?a=b") == "{start}/copy/db?a=b"
}

test "text that doesn't name the project is never changed" (pieces: List<Piece>) {
  text = pieces.map(piece => piece.text).join("")
  moved = relocation()
  expect moved.value(text) == text and moved.word(text) == text
}

table Piece | text: Str {
  slash     | "/"
  slashes   | "://"
  colon     | ":"
  equals    | "="
  query     | "?"
  space     | " "
  up        | ".."
  name      | "usr"
  number    | "8"
  accent    | "é"
}
