stet 55 sha384:26ddffcae810c9e652173bd82c143449b901fbec22662ef3d37be99e9c436ea6b13803723d2f2c6d0cbd96cded67af8a

// All that this program may access. If its code needs more, stet check says what to add.
limits src/main.stet
  // It reads /proc, and resolves the project's links wherever they lead.
  may read anything
  // Only its own scratch folders, since a project or a home folder may lie in /tmp too.
  may edit $TMPDIR/hunt.scratch, /tmp/hunt.scratch*
  // The programmer chooses the command.
  may run anything
  only src/os/children may use programs, exec.any_program
  only src/os/ may use files except files.read
