// Works out the variables that the tests and the setup get.
import exec
import system
import /src/areas { Layout }
import ./relocation { Relocation }

// The variables to set or unset. A test inherits the rest.
pub fn changed(layout: Layout, relocation: Relocation) -> List<exec.EnvVar> {
  private = private_variables(layout)
  private + Env.names().filter_map(name => {
    // The library sets PWD for a child, and unsets its own.
    if name == "PWD" or name.starts_with("STET_") { return none }
    if private.any(variable => variable.name == name) { return none }
    value = try Env.get_any(name)
    moved = relocation.value(value)
    if moved == value { none } else { exec.any_env(system.any_setting(name), moved) }
  })
}

// Without their XDG variables, programs keep their files below HOME. Git sets its own for a hook or
// `git bisect run`, to name the real repository, and without a ceiling it could find one above.
fn private_variables(layout: Layout) -> List<exec.EnvVar> {
  temporary = layout.full_path(:tmp)
  [
    exec.any_env("HOME", layout.full_path(:home)),
    exec.any_env("TMPDIR", temporary),
    exec.any_env("TMP", temporary),
    exec.any_env("TEMP", temporary),
    exec.any_env("XDG_RUNTIME_DIR", layout.full_path(:run)),
    exec.unset("XDG_CONFIG_HOME"),
    exec.unset("XDG_CACHE_HOME"),
    exec.unset("XDG_DATA_HOME"),
    exec.unset("XDG_STATE_HOME"),
    exec.unset("OLDPWD"),
    exec.any_env("GIT_CEILING_DIRECTORIES", layout.stage),
    exec.unset("GIT_DIR"),
    exec.unset("GIT_COMMON_DIR"),
    exec.unset("GIT_WORK_TREE"),
    exec.unset("GIT_INDEX_FILE"),
    exec.unset("GIT_OBJECT_DIRECTORY"),
    exec.unset("GIT_SHALLOW_FILE"),
    exec.unset("GIT_CONFIG"),
  ]
}
