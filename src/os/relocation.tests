// Builds values from pieces whose copies are known, for a project at /app.
import io
import system { FakeDisk }

with Fs, Disk, FileInfo, FileControl = FakeDisk.new()

fn relocation() -> Relocation {
  root = io.Folder.open_to_edit("/")
  for folder in ["app/src", "me/.cache", "usr"] { root.make_folders(folder) }
  Relocation {
    project: "/app",
    scratch: "/copy",
    spots: [
      Spot { place: "", real: "/me", fill: :nothing },
      Spot { place: "/.cache", real: "/me/.cache", fill: :copies },
    ],
    scratch_home: "/home",
  }
}

table Target | real: Str            | copied: Str {
  top        | "/app"               | "/copy"
  inner      | "/app/src/"          | "/copy/src/"
  unmade     | "/app/not//yet=a"    | "/copy/not//yet=a"
  in_home    | "/me/.cache/db"      | "/home/.cache/db"
  uncopied   | "/me/db"             | "/me/db"
  namesake   | "/apple"             | "/apple"
  climbing   | "/app/not/../../usr" | "/app/not/../../usr"
  elsewhere  | "/usr//app"          | "/usr//app"
}

table Scheme | text: Str {
  file       | "file"
  mixed      | "Git+S3.x-1"
  nested     | "jdbc:sqlite"
}

table Host         | text: Str {
  named_as_project | "app"
  with_port        | "app:8000"
  with_empty_port  | "app:"
  with_user        | "me:app@app"
  numbered         | "[::1]:80"
}

table Ending | text: Str {
  nothing    | ""
  query      | "?timeout=5"
  fragment   | "#/../../usr"
  with_path  | "?next=/app/src"
  with_url   | "?from=file:///app&to=http://app"
}

table Other | text: Str {
  empty     | ""
  relative  | "app/src"
  upward    | "../../app"
  flag      | "-I/app"
}

type Slashes = Int where 3 <= it <= 5

type Item =
  | path(Target)
  | other(Other)
  | local_url(Scheme, Slashes, Target, Ending)
  | remote_url(Scheme, Host, Target, Ending)

type Items = List<Item> where it.size <= 4

fn Item.text(self, is_copy: Bool) -> Text {
  match self {
    :path(target) => if is_copy { target.copied } else { target.real }
    :other(other) => other.text
    :local_url(scheme, slashes, target, ending) =>
      "{scheme.text}:{"/".repeat(slashes - 1)}{Item.path(target).text(is_copy)}{ending.text}"
    :remote_url(scheme, host, target, ending) =>
      "{scheme.text}://{host.text}{target.real}{ending.text}"
  }
}

test "in a word as in a variable, just the paths into what's copied are changed" (items: Items) {
  moved = relocation()
  value = items.map(item => item.text(false)).join(":")
  expected = items.map(item => item.text(true)).join(":")
  expect moved.value(value) == expected

  start = each("", "--to=", "--env=NAME=", "-Xlog:file=")
  expect moved.word(start + value) == start + expected
}
